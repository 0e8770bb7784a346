# Brake Bench Transfer Checker

`brakebench` rebuilds long diagnostic messages from a timed bench log, and generates correct frames
for a payload. SPEC.md is the brief, and NOTES.md has the rules.
