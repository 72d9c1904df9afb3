// The report that --review writes, and the summary.
import server/scenarios { CommandResult }
import ../fixtures { lines }
import ./command { Files }

with scenarios

test "the review names a group that's moved or missing, and a field that came too early" {
  files = Files {
    words: lines(`\lx fò|\ge chief|\xv a|\xe A|\ge elder|\xv b|\xe B|\pl bəfò|\nc 2`)
      + lines(`\lx ndá|\ge house|\dt 1998|\xv c|\xe C|\xv d|\xe D|\lx ke`),
    profile: lines(`headword \lx|plural?| form \pl| class \nc`)
      + lines(`sense+| meaning+ \ge| example*|  text \xv|  translation \xe|date? \dt`),
  }

  expect files.review() == """
    Repaired entries
      fò (line 1)
        line 8: plural is out of order
      ndá (line 10)
        line 12: date is out of order
      ke (line 17)
        line 17: sense is missing

    """
}

test "the review shows rivals, repairs, unresolved references and leftovers" {
  outcome = Files.sample().run("--review")
  expect outcome.stderr
    == "5 entries, 3 repaired, 1 doubtful; 2 lines left over; 3 of 4 references resolved\n"
  expect outcome.stdout == """
    Doubtful entries
      fo2 (line 25)
        Chosen reading
          headword: fo2
          sense
            meaning: chief
            note: also a term of address
          ! line 28: set aside, as the profile doesn't have its marker: \\dt 12/Mar/1998
        Rival 1
          headword: fo2
          sense
            meaning: chief
          note: also a term of address
          ! line 28: set aside, as the profile doesn't have its marker: \\dt 12/Mar/1998

    Repaired entries
      mbU1 (line 10)
        line 13: plural is out of order
      mbU2 (line 16)
        line 18: sense.example.translation is missing

    Unresolved references
      line 23: ngo1 wasn't found

    Leftovers
      line 1: it comes before the first headword: \\_sh v3.0 An invented word list

    """
}

test "the review lists the lines that have a marker inside them" {
  files = Files {
    words: lines(`\_sh joined|\lx ba|\ge dog\lx ko|\ge pot \xv ko ba \cf ba`)
      + lines(`\ge a\gem, or \it this|\ge a long|meaning \pl|\cf zo`),
    profile: lines(`headword \lx|plural? \pl vernacular|meaning+ \ge`)
      + lines(`text* \xv vernacular|see* \cf reference`),
  }

  summary = "1 entry, 0 repaired, 0 doubtful; 1 line left over; 3 lines with markers inside; "
    + "0 of 1 reference resolved\n"
  stdout = """
    Unresolved references
      line 8: zo wasn't found

    Markers inside lines
      line 3: \\lx
      line 4: \\xv
      line 7: \\pl

    Leftovers
      line 1: it comes before the first headword: \\_sh joined

    """
  expect files.run("--review") == CommandResult { exit_code: 0, stdout, stderr: summary }
  expect files.run().stderr == summary
  doc = files.json()
  meanings = doc.at("entries").item(0).at("fields").at("meaning")
  expect meanings.items().map(meaning => meaning.at("line").int()) == [3, 4, 5, 6]
}

test "a translation is moved back into an earlier sense, but not without need" {
  words = lines(`\lx ndá|\ge house|\xv a|\xv b|\xv c|\xe A|\xe B|\xe C`)
    + lines(`\lx fò|\sn 1|\ge chief|\xv d|\sn 2|\ge elder|\xv e|\xe D|\xe E`)
    + lines(`\lx tɔ́|\ge head|\xv f|\xv g|\xe G`)
  expect Files { words }.review() == """
    Repaired entries
      ndá (line 1)
        line 6: sense.example.translation is out of order
        line 7: sense.example.translation is out of order
      fò (line 9)
        line 16: sense.example.translation is out of order
      tɔ́ (line 18)
        line 20: sense.example.translation is missing

    """
}

test "moving a field back can be a rival to leaving it missing" {
  words = lines(`\lx fò|\sn 1|\sn 2|\ge chief|\ge elder`)
  expect Files { words }.review() == """
    Doubtful entries
      fò (line 1)
        Chosen reading
          headword: fò
          sense
            number: 1
          sense
            number: 2
            meaning: chief
            meaning: elder
          ! line 2: sense.meaning is missing
        Rival 1
          headword: fò
          sense
            number: 1
            meaning: chief
          sense
            number: 2
            meaning: elder
          ! line 4: sense.meaning is out of order

    """
}

test "a text isn't moved back past one that was typed before it" {
  words = lines(`\lx ndá|\ge house|\xe A|\xv a|\xe B|\xv b`)
  expect Files { words }.review() == """
    Doubtful entries
      ndá (line 1)
        Chosen reading
          headword: ndá
          sense
            meaning: house
            example
              text: a
              translation: A
            example
              text: b
              translation: B
          ! line 4: sense.example.text is out of order
          ! line 6: sense.example.text is out of order
        Rival 1
          headword: ndá
          sense
            meaning: house
            example
              translation: A
            example
              text: a
              translation: B
            example
              text: b
          ! line 3: sense.example.text is missing
          ! line 6: sense.example.translation is missing

    """
}
