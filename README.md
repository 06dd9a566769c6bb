# Thermal Label Printer

A label printer that you talk to over TCP. SPEC.md says what it's for.
