# leakplan

Plans where to mount gas detectors in a chemical plant. SPEC.md has the brief.
