// Checks long text against a short script of expected, adjacent, unordered and forbidden lines.

pub module
