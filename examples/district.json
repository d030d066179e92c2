{
  "as_of": "2024-12-31",
  "rules": [
    {"id": "R", "from": "1950-01-01", "required_years": 30, "dispute": "restart", "forced_absence": "pause", "voluntary_absence": "pause"}
  ],
  "people": ["Mugabo", "Keza", "Gatete", "Uwase"],
  "plots": ["a", "b", "c", "d"],
  "mergers": [
    {"id": "M1", "date": "2010-01-01", "plots": ["c", "d"], "into": "farm"}
  ],
  "transfers": [
    {"id": "S1", "date": "2000-01-01", "kind": "inheritance", "plot": "a", "from": "Mugabo", "to": "Keza"}
  ],
  "testimony": [
    {"id": "T1", "witness": "W", "given": "2025-06-01", "holder": "Mugabo", "plot": "a", "from": "1970-01-01", "to": "1999-12-31"},
    {"id": "T2", "witness": "W", "given": "2025-06-01", "holder": "Keza", "plot": "a", "from": "2000-01-01", "to": "2024-12-31"},
    {"id": "T3", "witness": "W", "given": "2025-06-01", "holder": "Gatete", "plot": "b", "from": "2000-01-01", "to": "2024-12-31"},
    {"id": "T4", "witness": "W", "given": "2025-06-01", "holder": "Uwase", "plot": "c", "from": "1980-01-01", "to": "2024-12-31"},
    {"id": "T5", "witness": "Uwase", "given": "2025-06-01", "holder": "Uwase", "plot": "d", "from": "1990-01-01", "to": "2024-12-31"}
  ],
  "disputes": [
    {"id": "D1", "raised_by": "Mugabo", "plot": "c", "from": "2020-01-01", "to": "2020-01-10"}
  ],
  "findings": [
    {"id": "F1", "date": "2020-01-10", "officer": "Uwera", "kind": "set_aside", "record": "D1"}
  ],
  "claims": [
    {"id": "C2", "claimant": "Keza", "plot": "a"},
    {"id": "C10", "claimant": "Gatete", "plot": "b"},
    {"id": "C1", "claimant": "Uwase", "plot": "farm"}
  ]
}
