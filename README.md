# Energy Procedure Text Auditor

`lockout-audit` reads written lockout procedures, and flags each energy source whose isolation step
or zero-energy check is missing, or doesn't come before the first work step.
