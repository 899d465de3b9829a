# steelplan

Checks the test plans of a steel laboratory. See SPEC.md and NOTES.md.
