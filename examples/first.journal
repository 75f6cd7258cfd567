2026-01-05 award reading
  purpose tutoring books
  period 2026-01-01 2026-12-31
  report midyear 2026-07-31
  installment 6,000
  installment 4,000 after midyear
2026-01-20 receipt reading 10,000
2026-03-31 expense payroll-q1 2,500 tutoring charge reading
