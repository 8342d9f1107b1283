# Each line is a section: Name = synonym, synonym [the kinds of files it usually holds]
Correspondence = letters, emails, notices [mail, documents]
Financials = finances, accounting, money
  Budgets = forecasts [spreadsheets]
  Invoices = bills, receipts [documents]
  Reports = statements
Insurance = policies [documents]
Maintenance = repairs, upkeep
  Inspections [documents]
  Reports
  Work Orders = tickets, service requests
Photos = pics, pictures, images [pictures, videos]
Units = apartments, apts
  Unit {number} = apartment, apt
    Lease = rental agreement [documents]
    Photos = pics, pictures [pictures, videos]
