2 claims as of 2024-12-31, for an officer's review

Claim C1 by Keza to plot farm: NEEDS EVIDENCE
  Part 1 of 2: hill > lower > farm
    The period was met on 2010-09-26, counting from 1978-02-01.
    Days counted: 16,167
    Transfers:
      2001-06-01  inheritance from Mugabo to Keza [S1]
    History:
      Under old-rule, which requires 30 years:
        1978-02-01 to 1994-04-06  5,909 d  counts   occupied by Mugabo [T1]
        1994-04-07 to 1996-11-30    969 d  pause    Mugabo forced away [A1]
        1996-12-01 to 2001-05-31  1,643 d  counts   occupied by Mugabo [T1]
        2001-06-01 to 2005-09-14  1,567 d  counts   occupied by Keza [T2]
      Under new-rule, which requires 30 years:
        2005-09-15 to 2012-02-29  2,359 d  counts   occupied by Keza [T2]
        2012-03-01 to 2024-12-31  4,689 d  counts   occupied by Keza [T4]
  Part 2 of 2: marsh > farm
    The period could be met on 2017-12-31, given evidence for:
      2009-01-01 to 2012-02-29  testimony of occupation, or a record of absence
    Days counted: 12,360
    Transfers:
      2012-03-01  sale from Gatete to Keza [S3]
    History:
      Under old-rule, which requires 30 years:
        1988-01-01 to 2005-09-14  6,467 d  counts   occupied by Gatete [T3]
      Under new-rule, which requires 30 years:
        2005-09-15 to 2008-12-31  1,204 d  counts   occupied by Gatete [T3]
        2009-01-01 to 2012-02-29  1,155 d  gap      no testimony
        2012-03-01 to 2024-12-31  4,689 d  counts   occupied by Keza [T4]

Claim C2 by Uwase to plot upper: CONFLICT
  Part 1 of 1: hill > upper
    Conflict: the dispute raised by Nshuti is still open [D1].
    The period was met on 2010-09-26, counting from 1978-02-01.
    Days counted: 15,557
    Transfers:
      2001-06-01  inheritance from Mugabo to Uwase [S2]
    History:
      Under old-rule, which requires 30 years:
        1978-02-01 to 1994-04-06  5,909 d  counts   occupied by Mugabo [T1]
        1994-04-07 to 1996-11-30    969 d  pause    Mugabo forced away [A1]
        1996-12-01 to 2001-05-31  1,643 d  counts   occupied by Mugabo [T1]
        2001-06-01 to 2005-09-14  1,567 d  counts   occupied by Uwase [T5]
      Under new-rule, which requires 30 years:
        2005-09-15 to 2023-05-01  6,438 d  counts   occupied by Uwase [T5]
        2023-05-02 to 2024-12-31    610 d  pause    occupied by Uwase [T5]; disputed by Nshuti [D1]
