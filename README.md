# Callers Who Call Back

A call center simulator, as a library for a staffing tool in C++. SPEC.md has the brief.
