# cardsheet

A library for C++ programs that takes card artwork a row at a time, and streams out front and back
print sheets. SPEC.md says what it's for, and NOTES.md has its rules.
