# Substitute Teacher Pay

An HTTP service on Postgres that matches substitutes' timesheets to teachers' absences, and pays
them. SPEC.md has the brief, and NOTES.md has the rules.
