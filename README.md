# Questions Before Answers

A UDP broker for classroom discussions. SPEC.md says what it's for.
