// Adding a set with `more`, and cutting one short with `ready`.
import tasks
import server/scenarios { close, wait }
import ../main { with_server }
import ../samples { meaning_words }
import ../weather { Weather }
import ./kit {
  begin, both_send, card, catch_up, listed_rounds, make_sky, play_rounds, printed_ending, receive,
  rejoin_advice, rejoin_line, restart, send, shut_down, trio,
}

const set_added = "The village wants more practice, so another set has been added.\n"
const cut_short = "The village is ready, so practice has been cut short.\n"

test "one of two who asks isn't enough, and the clouds hear nothing of it" with scenarios {
  with_server(() => {
    _ = begin(trio)
    for (rounds, name, line, reply) in [
      (1, "ada", "more\n", "Ada asks for more practice.\n"),
      (0, "ada", "more\n", "Ada asks for more practice.\n"),
      (1, "bram", "more\n", "Bram asks for more practice.\n"),
      (3, "bram", "enough\n", "Bram has had enough practice.\n"),
      (0, "bram", "enough\n", "Bram has had enough practice.\n"),
    ] {
      play_rounds(rounds)
      catch_up()
      expect send(name, line) == reply
      expect receive(if name == "ada" { "bram" } else { "ada" }) == reply
      expect receive("cirrus") == ""
    }

    play_rounds(1)
    expect receive("cirrus").contains("""
      bells ring.

      == Round 7 of 12: test, a message that you've never had ==
      Tell the village: gather the apples at the river.
      """)
  })
}

test "when both ask, a second set comes before the six tests" with scenarios {
  with_server(() => {
    printed = printed_ending(() => {
      _ = begin(trio)
      play_rounds(5, :suns)
      expect receive("ada").ends_with("To ask for another set of practice, type more.\n")
      vote = make_sky(:suns)
      _ = send("ada", vote)
      both_send("more\n")
      for heard in [send("bram", vote), receive("ada"), receive("cirrus")] {
        expect heard.contains("bells ring.\n{set_added}\n== Round 7 of 18: practice ==")
      }

      play_rounds(6)
      for round in 13..=18 {
        expect receive("cirrus").contains("== Round {round} of 18: test")
        play_rounds(1)
      }
    })

    listed = listed_rounds(printed)
    expect listed.size == 18 and Set.of(listed.map(meant => "{meant}")).size == 18
    expect printed.contains("Tests understood: 6 of 6. Parts understood: 18 of 18.")

    var entries = ""
    for at, word in meaning_words {
      rounds = List.filled_by(12, i => i + 7).filter(round => listed[round - 1].contains(word))
      n = rounds.size
      entries += """
        {Weather.all[at % 3]} in {["first", "second", "third"][at / 3]} place = {word.upper_ascii()}
            in {n} of {n} skies with that sign, and {n} of {n} messages with "{word}"
            rounds {rounds.map(round => "{round}").join(", ")}; understood in {n}

        """
    }

    expect printed.ends_with("invented ==\nCounted from round 7 to round 18.\n{entries}")
  })
}

test "a third set is the last, and none of it is scored" with scenarios {
  with_server(() => {
    _ = begin(trio)
    for _ in 0..2 {
      both_send("more\n")
      play_rounds(6)
    }

    expect receive("ada").contains("{set_added}\n== Round 13 of 24: practice ==")
    expect send("ada", "more\nenough\n")
      == "! This is the third set of practice, and a game has three at most.\n".repeat(2)
    play_rounds(2)
    expect send("bram", "history\n").lines().size == 14

    printed = shut_down()
    expect listed_rounds(printed).size == 14
    expect printed.contains("The game ended before its first test.")
    expect printed.contains("Counted from round 3 to round 14.")
  })
}

test "a villager who has hung up counts neither for another set nor against it" with scenarios {
  with_server(() => {
    _ = begin(trio)
    play_rounds(5)
    vote = make_sky()
    if each(true, false) {
      _ = send("ada", "more\n{vote}")
      close("bram")
      expect receive("cirrus").contains("{set_added}\n== Round 7 of 18: practice ==")
    } else {
      _ = send("bram", "more\n")
      close("bram")
      expect receive("ada").ends_with("Bram has left.\n")
      expect send("ada", vote).contains("== Round 7 of 12: test")
    }
  })
}

test "a request counts again when its villager rejoins, even if time ends the set" with scenarios {
  with_server(() => {
    told = begin(trio)
    unasked = send("cirrus", "look\n")
    both_send("more\n")
    expect send("cirrus", "look\n") == unasked
    play_rounds(1)
    close("bram")
    play_rounds(2, cast: [:cirrus, :ada])
    expect send("ada", "look\n").ends_with("Asking for more practice: Ada.\n")

    _ = send("bram", rejoin_line(told["bram"]))
    catch_up()
    expect send("bram", "look\n").ends_with("Asking for more practice: Ada, Bram.\n")
    expect not send("cirrus", "look\n").contains("more")
    expect send("cirrus", "more\n") == "! Only villagers decide whether there's more practice.\n"
    expect receive("ada") == "" and receive("bram") == ""

    play_rounds(2)
    _ = send("ada", make_sky())
    wait(3m)
    expect receive("cirrus").contains("{set_added}\n== Round 7 of 18: practice ==")
  })
}

test "more and enough are refused before the start, without a seat and in the tests"
    with scenarios {
  line = each("more\n", "enough\n")
  with_server(() => {
    expect send("ada", "join villagers\n{line}").contains("! The game hasn't started.")
    _ = begin(trio)
    expect send("stranger", line).ends_with(rejoin_advice)
    play_rounds(6)
    expect send("bram", line) == "! The tests have begun, so practice is over.\n"
  })
}

test "a request that races a set's last vote is either counted or refused" with scenarios {
  with_server(() => {
    _ = begin(trio)
    play_rounds(5)
    vote = make_sky()
    _ = send("ada", vote)
    _ = send("bram", "more\n")
    replies = simulate(only: [], () => tasks.map(["ada", "bram"], name => {
      send(name, if name == "ada" { "more\n" } else { vote })
    }))

    was_counted = replies[0].contains("Ada asks")
    expect replies[0].contains("! The tests have begun") == not was_counted
    expect receive("cirrus").contains(if was_counted { "Round 7 of 18" } else { "Round 7 of 12" })
  })
}

test "when both are ready, the round is played out and the six tests follow" with scenarios {
  with_server(() => {
    printed = printed_ending(() => {
      _ = begin(trio)
      play_rounds(4)
      both_send("ready\n")
      vote = make_sky()
      _ = send("ada", vote)
      for heard in [send("bram", vote), receive("ada"), receive("cirrus")] {
        expect heard.contains("meant: {card(5).message.text()}.")
        expect heard.contains("bells ring.\n{cut_short}\n== Round 6 of 11: test")
      }

      play_rounds(6)
    })

    expect listed_rounds(printed).size == 11 and not printed.contains("Counted from")
    expect printed.contains("Tests understood: 6 of 6. Parts understood: 18 of 18.")
  })
}

test "a village that's ready at once still practices for three rounds" with scenarios {
  reminder = "Practice lasts at least three rounds.\n"
  with_server(seed: 4, () => {
    printed = printed_ending(() => {
      _ = begin(trio)
      for (name, other, title) in [("ada", "bram", "Ada"), ("bram", "ada", "Bram")] {
        for heard in [send(name, "ready\n"), receive(other)] {
          expect heard == "{title} is ready for the tests.\n{reminder}"
        }
      }

      expect receive("cirrus") == ""
      expect send("ada", "look\n").ends_with("Watch the sky.\nReady for the tests: Ada, Bram.\n")
      play_rounds(1)
      catch_up()
      expect send("ada", "unready\nready\n")
        == "Ada isn't ready for the tests.\nAda is ready for the tests.\n{reminder}"

      play_rounds(1)
      expect receive("ada").contains("bells ring.\n\n== Round 3 of 12: practice ==")
      expect send("ada", "ready\n") == "Ada is ready for the tests.\n"

      play_rounds(1)
      expect receive("cirrus").contains("""
        {cut_short}
        == Round 4 of 9: test, a message that you've never had ==
        Tell the village: gather the sheep at the market.
        """)
      play_rounds(6)
    })

    expect printed.ends_with("\nCame up too seldom to tell: guard, river.\n")
  })
}

test "a second set that's cut short is dealt the same, whenever each got ready" with scenarios {
  with_server(() => {
    var endings = List<Text>()
    for is_ada_early in [false, true] {
      endings.push(printed_ending(() => {
        _ = begin(trio)
        both_send("more\n")
        play_rounds(6)
        if is_ada_early { _ = send("ada", "ready\n") }
        play_rounds(1)
        if is_ada_early { _ = send("bram", "ready\n") } else { both_send("ready\n") }
        play_rounds(1)
        expect receive("ada").contains("{cut_short}\n== Round 9 of 14: test")
        expect send("ada", "ready\nunready\nmore\n")
          == "! The tests have begun, so practice is over.\n".repeat(3)
        expect send("ada", "history\n").lines().size == 8

        play_rounds(6)
      }))

      restart(trio)
    }

    expect listed_rounds(endings[0]).size == 14
    expect endings[0].contains("Counted from round 3 to round 14.")
    expect endings[0] == endings[1]
  })
}

test "the clouds hear nothing until the one who isn't ready hangs up" with scenarios {
  with_server(() => {
    _ = begin(trio)
    both_send("more\n")
    play_rounds(6)
    catch_up()
    for (name, line, reply) in [
      ("ada", "ready\n", "Ada is ready for the tests.\n"),
      ("ada", "ready\n", "Ada is ready for the tests.\n"),
      ("bram", "ready\n", "Bram is ready for the tests.\n"),
      ("bram", "unready\n", "Bram isn't ready for the tests.\n"),
      ("bram", "unready\n", "Bram isn't ready for the tests.\n"),
    ] {
      expect send(name, line) == reply
      expect receive(if name == "ada" { "bram" } else { "ada" }) == reply
      expect receive("cirrus") == ""
    }

    play_rounds(1)
    opening = receive("cirrus").cut_text("bells ring.\n").1 else panic("the round didn't end")
    expect opening.starts_with("\n== Round 8 of 18: practice ==")
    expect send("bram", "look\n").ends_with("Watch the sky.\nReady for the tests: Ada.\n")
    expect send("cirrus", "look\n") == opening and not opening.lower_ascii().contains("ready")

    _ = send("ada", make_sky())
    close("bram")
    expect receive("cirrus").contains("{cut_short}\n== Round 9 of 14: test")
  })
}

test "ready and more take each other back" with scenarios {
  with_server(() => {
    _ = begin(trio)
    play_rounds(4)
    both_send("more\n")
    _ = send("ada", "ready\n")
    expect send("bram", "look\n")
      .ends_with("Asking for more practice: Bram.\nReady for the tests: Ada.\n")

    play_rounds(1)
    expect send("ada", "more\n").contains("== Round 6 of 12: practice ==")
    expect send("ada", "look\n").ends_with("type more.\nAsking for more practice: Ada, Bram.\n")
    play_rounds(1)
    expect receive("cirrus").contains("{set_added}\n== Round 7 of 18: practice ==")
  })
}

test "look lists who is asking or ready in the order that they joined or rejoined" with scenarios {
  with_server(() => {
    told = begin([:cirrus, :ada, :bram, :cleo, :dov])
    for name in ["dov", "ada"] { _ = send(name, "more\n") }
    for name in ["cleo", "bram"] { _ = send(name, "ready\n") }
    ready = "Ready for the tests: Bram, Cleo.\n"
    expect send("bram", "look\n").ends_with("\nAsking for more practice: Ada, Dov.\n{ready}")

    close("ada")
    expect receive("bram") == "Ada has left.\n"
    expect send("bram", "look\n").ends_with("\nAsking for more practice: Dov.\n{ready}")

    _ = send("ada", rejoin_line(told["ada"]))
    expect send("bram", "look\n").ends_with("\nAsking for more practice: Dov, Ada.\n{ready}")
  })
}

test "in a set's last round, there's nothing to cut short" with scenarios {
  with_server(() => {
    _ = begin(trio)
    play_rounds(5)
    both_send("ready\n")
    vote = make_sky()
    _ = send("ada", vote)
    for heard in [send("bram", vote), receive("ada"), receive("cirrus")] {
      expect heard.contains("bells ring.\n\n== Round 7 of 12: test")
      expect not heard.contains(cut_short)
    }

    expect make_sky() == "vote gather the apples at the river\n"
  })
}

test "an empty village skips nothing, and is ready again when it rejoins" with scenarios {
  with_server(() => {
    told = begin(trio)
    for _ in 0..2 {
      both_send("more\n")
      play_rounds(6)
    }

    both_send("ready\n")
    _ = send("ada", make_sky())
    close("ada")
    expect receive("bram").ends_with("Ada has left.\n")
    close("bram")
    expect receive("cirrus").contains("bells ring.\n\n== Round 14 of 24: practice ==")

    for name in ["ada", "bram"] { _ = send(name, rejoin_line(told[name])) }
    play_rounds(1)
    expect receive("cirrus").contains("{cut_short}\n== Round 15 of 20: test")
  })
}

test "ready and unready are refused before the start, without a seat and from a cloud"
    with scenarios {
  line = each("ready\n", "unready\n")
  with_server(() => {
    expect send("ada", "join villagers\n{line}").contains("! The game hasn't started.")
    _ = begin(trio)
    expect send("stranger", line).ends_with(rejoin_advice)
    play_rounds(4)
    catch_up()
    expect send("cirrus", line) == "! Only villagers decide whether there's more practice.\n"
    expect receive("ada") == "" and receive("bram") == ""
  })
}

test "an unready that races a round's last vote is either counted or refused" with scenarios {
  with_server(() => {
    _ = begin(trio)
    play_rounds(3)
    both_send("ready\n")
    vote = make_sky()
    _ = send("ada", vote)
    replies = simulate(only: [], () => tasks.map(["ada", "bram"], name => {
      send(name, if name == "ada" { "unready\n" } else { vote })
    }))

    was_counted = replies[0].contains("Ada isn't ready")
    expect replies[0].contains("! The tests have begun") == not was_counted
    expect receive("cirrus").contains(if was_counted { "Round 5 of 12" } else { "Round 5 of 10" })
  })
}
