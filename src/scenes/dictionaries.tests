// The dictionary that a player asks for, and the one that a game ends with.
import server/scenarios
import ../main { with_server }
import ./kit {
  Language, begin, both_send, catch_up, make_sky, play_rounds, printed_ending, receive,
  rejoin_advice, send, trio,
}

// The first line of each of a dictionary's entries.
fn links_in(page: Str) -> List<Str> { page.lines().filter(line => line.contains(" = ")) }

test "the dictionary goes to its asker alone, and leaves out the round in play" with scenarios {
  with_server(() => {
    _ = begin(trio)
    play_rounds(3, :suns)
    play_rounds(8)
    catch_up()
    (whole, later) = (send("ada", "dictionary\n"), send("ada", "dictionary from 4\n"))
    expect whole.starts_with("\n== The dictionary that you seem to have invented ==\n")
    expect not whole.contains("Counted from") and not whole.contains("LANTERNS")
    expect later.contains("invented ==\nCounted from round 4 to round 11.\n")
    expect later.contains("""
      thunder in second place = LANTERNS, perhaps
          in 2 of 2 skies with that sign, and 2 of 2 messages with "lanterns"
          rounds 8, 10; understood in 2
      """)

    for has_sky in [false, true] {
      if has_sky {
        _ = make_sky()
        catch_up()
      }

      for name in ["cirrus", "ada"] {
        expect send(name, "dictionary\ndictionary from 4\n") == whole + later
      }

      expect receive("bram") == ""
    }
  })
}

test "a dictionary from a given round may count more than twelve" with scenarios {
  with_server(() => {
    _ = begin(trio)
    both_send("more\n")
    play_rounds(14)
    catch_up()
    expect send("ada", "dictionary\n") == send("ada", "dictionary from 3\n")
    expect send("ada", "dictionary from 2\n").contains("Counted from round 2 to round 14.")
    whole = send("ada", "dictionary from 1\n")
    expect not whole.contains("Counted from")
    expect whole.count("rounds 1, ") == 3 and whole.count(", 14; ") == 3
  })
}

test "the dictionary needs a seat, a game and the number of a finished round" with scenarios {
  with_server(() => {
    expect send("ada", "join villagers\ndictionary\n").contains("! The game hasn't started.")
    _ = begin(trio)
    expect send("stranger", "dictionary\n").ends_with(rejoin_advice)
    advice = "! Type dictionary, or dictionary from N, where N is a finished round's number.\n"
    expect send("ada", "dictionary\n") == "No round has been finished.\n"
    expect send("ada", "dictionary from 1\n") == advice

    play_rounds(2)
    catch_up()
    expect send("ada", "dictionary from 2\n").lines()[2..] == [
      "Counted from round 2 to round 2.",
      "Came up too seldom to tell: gather, hide, guard, sheep, apples, lanterns, river, hill, market.",
    ]
    for number in ["3", "0", "two", "99999999999999999999", "9223372036854775807", ""] {
      expect send("ada", "dictionary from {number}\n") == advice
    }

    play_rounds(1)
    expect receive("ada").contains("== Round 4 of 12")
  })
}

test "weather that only goes round gets no firm link" with scenarios {
  with_server(seed: 3, () => {
    printed = printed_ending(() => {
      _ = begin(trio)
      for at in 0..12 { play_rounds(1, :going_round(4 * at)) }
    })

    expect links_in(printed) == ["rain in first place = SHEEP, perhaps"]
    expect printed.contains(`in 3 of 4 skies with that sign, and 3 of 3 messages with "sheep"`)
  })
}

test "pairs that say just the action are found, wherever they stand" with scenarios {
  with_server(() => {
    printed = printed_ending(() => {
      _ = begin(trio)
      for round in 1..=12 { play_rounds(1, :action_pair(round % 2 == 1)) }
    })

    expect links_in(printed) == ["rain then fog = GATHER", "fog then rain = HIDE", "hail = GUARD"]
    expect printed.lines().filter(line => line.starts_with("    rounds ")) == [
      "    rounds 3, 4, 7, 8, 12; understood in 5",
      "    rounds 2, 6, 9; understood in 3",
      "    rounds 1, 5, 10, 11; understood in 4",
    ]
    expect printed.ends_with(
      "\nNo sign has settled for: sheep, apples, lanterns, river, hill, market.\n"
    )
  })
}

test "two slips leave a share of five in six firm, and the smaller ones in doubt" with scenarios {
  with_server(() => {
    printed = printed_ending(() => {
      _ = begin(trio)
      play_rounds(1)
      play_rounds(1, :perfect_except(0, :rain))
      play_rounds(2)
      play_rounds(1, :perfect_except(1, :fog))
      play_rounds(7)
    })

    expect links_in(printed).map(line => line.cut_text(" = ").1 else line) == [
      "GATHER", "HIDE, perhaps", "GUARD", "SHEEP, perhaps", "APPLES, perhaps", "LANTERNS", "RIVER",
      "HILL", "MARKET",
    ]
    expect printed.contains(`in 5 of 6 skies with that sign, and 5 of 5 messages with "gather"`)
    expect printed.contains(`in 4 of 5 skies with that sign, and 4 of 4 messages with "apples"`)
  })
}

test "two meanings that always came together are both in doubt, and name each other"
    with scenarios {
  with_server(seed: 25, () => {
    printed = printed_ending(() => {
      _ = begin(trio)
      play_rounds(2)
      both_send("ready\n")
      play_rounds(7)
    })

    expect links_in(printed).map(line => line.cut_text(" = ").1 else line) == [
      "GATHER", "HIDE", "GUARD, perhaps", "SHEEP", "APPLES, perhaps", "LANTERNS", "RIVER", "HILL",
      "MARKET",
    ]
    for (word, twin) in [("guard", "apples"), ("apples", "guard")] {
      expect printed.contains("""
        thunder in first place = {word.upper_ascii()}, perhaps
            in 3 of 3 skies with that sign, and 3 of 3 messages with "{word}"
            rounds 2, 6, 7; understood in 3
            always came with "{twin}", so the sign may mean either

        """)
    }

    expect printed.count("always came with") == 2
  })
}

test "a meaning that was counted once came up too seldom to tell" with scenarios {
  (language, unsettled) = each(
    (Language.perfect, ""),
    (
      Language.suns,
      "No sign has settled for: gather, hide, guard, sheep, lanterns, river, hill, market.\n",
    ),
  )
  with_server(seed: 13, () => {
    printed = printed_ending(() => {
      _ = begin(trio)
      for _ in 0..2 {
        both_send("more\n")
        play_rounds(6, language)
      }

      play_rounds(2, language)
      both_send("ready\n")
      play_rounds(6, language)
      expect receive("ada").contains("== Round 21 of 21")
      whole = send("ada", "dictionary from 1\n")
      expect not whole.contains("too seldom")
      expect (language is :perfect) == whole.contains("""
        fog in second place = APPLES
            in 5 of 5 skies with that sign, and 5 of 5 messages with "apples"
            rounds 1, 6, 8, 9, 14; understood in 5
        """)
      play_rounds(1, language)
    })

    expect printed.contains("Counted from round 10 to round 21.")
    expect printed.ends_with("\n{unsettled}Came up too seldom to tell: apples.\n")
    expect printed.contains("No sign has settled") == (language is :suns)
  })
}
