# textcheck

A Stet package that checks long text against a short script of expected, adjacent, unordered and forbidden lines.
