# Calibration Certificate Issuer

An HTTP service for a calibration lab. SPEC.md says what it's for, and NOTES.md has its rules.
