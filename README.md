# Card Dispute Casework

An HTTP service that takes disputed card purchases through evidence, rebuttal and arbitration.
SPEC.md has the brief, and NOTES.md the rules.
