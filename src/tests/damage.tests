// Boxes whose files have been lost or altered.
import io
import server/scenarios { main_host, read_file, remove_file, run_command, write_file }
import ../round { Draw }
import ./classes { hand_in, with_draws_under_way, with_three_reviews, with_two_works }
import ./helpers {
  Harm, expect_no_change, expect_refusal, expect_stop, harm_review, listing_of, ok, save_round,
  saved_round, stored_at,
}
import ./messages

test "an altered work isn't given out, and handing it in again mends it" with scenarios {
  with_two_works(() => {
    stored = stored_at("print(1)\n")
    write_file(stored, "print(7)\n")
    expect_stop("draw Ann", 2, "the box is damaged: {stored.trim_prefix("box/")} has been altered")
    _ = ok("hand-in Bob Bob.py")
    expect ok("draw Ann").contains("copy 1,")
  })
}

test "one lost review doesn't hide the others" with scenarios {
  with_three_reviews(["Clear names.", "Nice loop.", "Needs tests."], () => {
    remove_file(stored_at("Clear names."))
    expect run_command("feedback Ann")
      == listing_of([("Review 1 of your work:", none), ("Review 2 of your work:", "Needs tests.")])
    expect run_command("reviews").stdout.contains("    Nice loop.\n")
  })
}

test "whichever reviews are damaged, and however, the rest are shown" (harms: [Harm?; 3])
    with scenarios {
  texts: List<Text> = ["Clear names.", "Nice loop.", "Needs tests."]
  left: List<Text?> = List.filled_by(3, at => if harms[at] is none { texts[at] } else { none })
  with_three_reviews(texts, () => {
    for at, harm in harms {
      if harm is some(done) { harm_review(texts[at], done) }
    }

    expect run_command("feedback Ann")
      == listing_of([("Review 1 of your work:", left[0]), ("Review 2 of your work:", left[2])])
    expect run_command("feedback Cy") == listing_of([("Review 1 of your work:", left[1])])
    expect run_command("reviews") == listing_of([
      ("Copy 1: Cy's review of Ann's work", left[0]),
      ("Copy 2: Ann's review of Cy's work", left[1]),
      ("Copy 3: Dee's review of Ann's work", left[2]),
    ])
  })
}

test "two reviews that share a lost file both count as damaged" with scenarios {
  with_three_reviews(["Fine.", "Nice loop.", "Fine."], () => {
    remove_file(stored_at("Fine."))
    expect run_command("feedback Ann")
      == listing_of([("Review 1 of your work:", none), ("Review 2 of your work:", none)])
  })
}

test "handing back the original bytes mends any damage, and other bytes take --replace"
    with scenarios {
  harm = each(Harm.all)
  with_three_reviews(["Clear names.", "Nice loop.", "Needs tests."], () => {
    whole = ok("reviews")
    harm_review("Clear names.", harm)
    expect run_command("reviews").exit_code == 2
    expect_refusal("hand-back Cy 1 Dee.txt", messages.review_is_there)
    expect ok("hand-back Cy 1 Cy.txt") == messages.handed_back
    expect ok("reviews") == whole
  })
}

test "a dropped student can mend a review with its very bytes, and that changes nothing else"
    with scenarios {
  harm = each(Harm.all)
  with_three_reviews(["Clear names.", "Nice loop.", "Needs tests."], () => {
    _ = ok("drop Cy")
    (whole, saved) = (ok("reviews"), read_file("box/round.json"))
    harm_review("Clear names.", harm)
    for options in ["", "--replace"] {
      expect_refusal("hand-back Cy 1 Dee.txt {options}", messages.dropped)
    }

    expect_refusal("hand-back Cy 3 Dee.txt", messages.not_your_copy)
    expect ok("hand-back Cy 1 Cy.txt") == messages.handed_back
    expect ok("reviews") == whole and read_file("box/round.json") == saved
  })
}

test "reviews can be handed back again after their whole folder is lost" with scenarios {
  with_three_reviews(["Clear names.", "Nice loop.", "Needs tests."], () => {
    whole = ok("reviews")
    main_host().run_function(() => io.remove_tree("box/files"))
    expect run_command("reviews").stderr == "swapbox: 3 reviews are damaged\n"
    for at, name in ["Cy", "Ann", "Dee"] { _ = ok("hand-back {name} {at + 1} {name}.txt") }
    expect ok("reviews") == whole
  })
}

type Damage = own_work | teammate | same_work_twice | fourth_draw | no_such_student | not_handed_in

test "a saved round that breaks a rule is refused, without saying whose draw it is" with scenarios {
  damage = each(Damage.all)
  with_draws_under_way(() => {
    hand_in(["Cy", "Dee", "Eve"])
    var saved = saved_round()
    first = saved.draws[0]  // by Ann, of Bob's work
    match damage {
      :own_work => saved.draws[0].author = 0
      :teammate => saved.students[1].team = saved.students[0].team
      :same_work_twice => saved.draws.push(first)
      :fourth_draw => for author in [2, 3, 4] { saved.draws.push(Draw { ..first, author }) }
      :no_such_student => saved.draws[0].author = 5
      :not_handed_in => saved.students[1].work = none
    }

    save_round(saved)
    expect_no_change(() => {
      for command in ["draw Cy", "hand-back Bob 2 review.txt", "feedback Bob", "open roster"] {
        result = run_command(command)
        expect (result.exit_code, result.stdout) == (2, "")
        expect result.stderr.starts_with("swapbox: the box is damaged: round.json: breaks a rule")
        expect not saved.students.any(student => result.stderr.contains(student.name))
      }
    })
  })
}
