# A year in the life of a small literacy charity.

2026-01-05 award reading
  purpose tutoring books
  period 2026-01-01 2026-12-31
  report midyear 2026-07-31
  report final 2027-01-31
  installment 20,000
  installment 15,000 after midyear match 10,000
  installment 5,000 after final

2026-02-10 award van
  purpose vehicle books
  period 2026-03-01 2026-08-31
  installment 12,000 match 6,000 pro-rata  # Two dollars for each one raised.

2026-01-20 receipt reading 35,000
2026-03-02 receipt van 12,000

2026-03-31 expense payroll-q1 7,500 tutoring charge reading
2026-04-14 expense invoice-88 3,000 books
2026-04-14 charge invoice-88 reading 1,800
2026-04-14 charge invoice-88 van
2026-05-09 expense gala 2,400 catering
2026-06-30 expense payroll-q2 7,500 tutoring charge reading

2026-05-09 donation okafor 6,500 match reading
2026-05-11 donation lindqvist 4,000 match van
2026-06-02 donation book-sale 750

2026-07-28 submit-report reading midyear
2026-08-10 request-extension van spending 2026-11-30

2026-09-04 accept-report reading midyear
2026-09-15 deny-extension van spending
2026-10-01 donation autumn-appeal 3,500 match reading
