// The report that --review writes, and the summary.
import server/scenarios
import ../fixtures { lines }
import ./command { Files }

with scenarios

test "the review names a group that's moved or missing, and a field that came too early" {
  files = Files {
    words: lines(`\lx fò|\ge chief|\xv a|\xe A|\ge elder|\xv b|\xe B|\pl bəfò|\nc 2`)
      + lines(`\lx ndá|\ge house|\dt 1998|\xv c|\xe C|\xv d|\xe D|\lx ke`),
    profile: lines(`headword \lx|plural?| form \pl| class \nc`)
      + lines(`sense+| meaning+ \ge| example*|  text \xv|  translation \xe|date? \dt`),
  }

  expect files.review() == """
    Repaired entries
      fò (line 1)
        line 8: plural is out of order
      ndá (line 10)
        line 12: date is out of order
      ke (line 17)
        line 17: sense is missing

    """
}
