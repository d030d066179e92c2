{
  "as_of": "2024-12-31",
  "rules": [
    {"id": "old-rule", "from": "1960-01-01", "required_years": 30, "dispute": "restart",
     "forced_absence": "pause", "voluntary_absence": "pause", "restart_after_days_away": 365},
    {"id": "new-rule", "from": "2005-09-15", "required_years": 30, "dispute": "pause",
     "forced_absence": "pause", "voluntary_absence": "pause", "restart_after_days_away": 1095}
  ],
  "people": ["Mugabo", "Keza", "Uwase", "Gatete", "Nshuti"],
  "plots": ["hill", "marsh"],
  "divisions": [
    {"id": "V1", "date": "2001-06-01", "plot": "hill", "into": [{"plot": "upper"}, {"plot": "lower"}]}
  ],
  "mergers": [
    {"id": "M1", "date": "2012-03-01", "plots": ["lower", "marsh"], "into": "farm"}
  ],
  "transfers": [
    {"id": "S1", "date": "2001-06-01", "kind": "inheritance", "plot": "lower", "from": "Mugabo", "to": "Keza"},
    {"id": "S2", "date": "2001-06-01", "kind": "inheritance", "plot": "upper", "from": "Mugabo", "to": "Uwase"},
    {"id": "S3", "date": "2012-03-01", "kind": "sale", "plot": "marsh", "from": "Gatete", "to": "Keza"}
  ],
  "testimony": [
    {"id": "T1", "witness": "Mukamana", "given": "2025-01-10", "holder": "Mugabo", "plot": "hill",
     "from": "1978-02-01", "to": "2001-05-31"},
    {"id": "T2", "witness": "Mukamana", "given": "2025-01-10", "holder": "Keza", "plot": "lower",
     "from": "2001-06-01", "to": "2012-02-29"},
    {"id": "T3", "witness": "Habimana", "given": "2025-01-11", "holder": "Gatete", "plot": "marsh",
     "from": "1988-01-01", "to": "2008-12-31"},
    {"id": "T4", "witness": "Habimana", "given": "2025-01-11", "holder": "Keza", "plot": "farm",
     "from": "2012-03-01", "to": "2024-12-31"},
    {"id": "T5", "witness": "Mukamana", "given": "2025-01-10", "holder": "Uwase", "plot": "upper",
     "from": "2001-06-01", "to": "2024-12-31"}
  ],
  "absences": [
    {"id": "A1", "kind": "forced", "holder": "Mugabo", "plot": "hill", "from": "1994-04-07", "to": "1996-11-30"}
  ],
  "disputes": [
    {"id": "D1", "raised_by": "Nshuti", "plot": "upper", "from": "2023-05-02"}
  ],
  "claims": [
    {"id": "C1", "claimant": "Keza", "plot": "farm"},
    {"id": "C2", "claimant": "Uwase", "plot": "upper"}
  ]
}
