Trail at Leon, width D
  US 9.5, 240 pairs: shared mold mismatch (last in outsole)
      SOLE-9 cavity_length 279.5 - LAST-9.5-D length 280.6 = -1.1 mm, but must be 0 to 6
        MOLD-9 serves US 9 to 9.5 in D, 2E
  US 10 to 10.5, 300 pairs: missing tooling (last)
      US 10: Leon lacks LAST-10-D
      US 10.5: Leon lacks LAST-10.5-D
  US 10 to 10.5, 300 pairs: missing tooling (outsole)
      Leon lacks MOLD-10, for SOLE-10

Trail at Porto, width 2E
  US 9.5 to 10.5, 132 pairs: missing part (insole)
      the parts list names none
  US 9.5, 60 pairs: shared mold mismatch (last in outsole)
      SOLE-9 cavity_length 279.5 - LAST-9.5-2E length 280.6 = -1.1 mm, but must be 0 to 6
        MOLD-9 serves US 9 to 9.5 in D, 2E

Trail at Porto, width D
  EU 43, 150 pairs: shared mold mismatch (last in outsole)
      EU 43, built as US 9.5: SOLE-9 cavity_length 279.5 - LAST-9.5-D length 280.6 = -1.1 mm, but must be 0 to 6
        MOLD-9 serves US 9 to 9.5 in D, 2E
  EU 43.5, 50 pairs: size not converted
      conversions.csv gives no US size

Affected: 872 of 1,822 pairs
