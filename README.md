# blend
A Stet package that adjusts a batch's recipe as late lab results come in. SPEC.md describes it.
