// Why a run couldn't do its job, in words for its user.
pub data Trouble { message: LogLine }

// The exit code of such a run. `report.Verdict` has the others.
pub const exit_code = 2
