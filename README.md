# curvegrid
Fills a curved four-sided region with a structured grid. SPEC.md says what it's to do, and NOTES.md lists its rules.
