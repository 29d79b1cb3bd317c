// What the command prints and saves for a page.
import server/scenarios { CommandResult, read_file, run_command, write_file }
import ./key_picture
import ./lineup
import ./main { grade_sentence, with_tool }
import ./newsletter
import ./request { Request }
import ./samples { puzzle_of }
import ./strip
import ./wording

test "a page of two puzzles and two dogs" with scenarios {
  with_tool(() => {
    write_file(
      "march.txt",
      [
        "paper: letter\n",
        "puzzle: 6 easy 42\n",
        "puzzle: 8 hard 7\n",
        "dog: Bella, beagle, loves laps\n",
        "dog: Buddy\n",
      ].join(""),
    )
    expect run_command("out --page march.txt") == CommandResult {
      stdout: """
        6 by 6, easy, no. 42
        {grade_sentence(:easy, 8)}
        8 by 8, hard, no. 7
        {grade_sentence(:hard, 18)}
        Yard A: Bella
        Yard B: Buddy
        Saved march-6x6-easy-42-key.txt
        Saved march-6x6-easy-42-key.svg
        Saved march-8x8-hard-7-key.txt
        Saved march-8x8-hard-7-key.svg
        Saved march-answers.svg
        Saved march-page.svg

        """,
    }
  })
}

test "each file has what its name says, with the puzzles that their numbers give alone"
    with scenarios {
  first = puzzle_of(6, :easy, 42)
  second = puzzle_of(8, :hard, 7)
  text = "paper: letter\npuzzle: 6 easy 42\npuzzle: 8 hard 7\ndog: Bella, beagle\ndog: Buddy"
  asked = Request.read(text)
  cast: wording.Cast = :listed(["Bella", "Buddy"])
  grids = [
    newsletter.Grid { board: first.board, caption: "6 by 6, easy, no. 42" },
    newsletter.Grid { board: second.board, caption: "8 by 8, hard, no. 7" },
  ]
  entries = [
    lineup.Entry { order: asked.orders[0], puzzle: first },
    lineup.Entry { order: asked.orders[1], puzzle: second },
  ]
  with_tool(() => {
    write_file("may", text)
    expect run_command("out --page may").exit_code == 0
    expect read_file("out/may-page.svg") == newsletter.page(:letter, grids, asked.dogs)
    expect read_file("out/may-answers.svg") == strip.answers(entries)
    for at, label in ["6x6-easy-42", "8x8-hard-7"] {
      (puzzle, seed) = (entries[at].puzzle, entries[at].order.seed)
      expect read_file("out/may-{label}-key.txt") == wording.key_text(puzzle, seed, cast)
      expect read_file("out/may-{label}-key.svg")
        == key_picture.svg(puzzle, grids[at].caption, cast)
    }
  })
}

test "a page of four puzzles and nine dogs, from an untidy file" with scenarios {
  with_tool(() => {
    write_file(
      "may.txt",
      [
        "\u{feff}dog:  Zoë , terrier\r\n",
        "puzzle: 8 easy 7\r\n",
        "\r\n",
        "  puzzle :  8 medium 7  \r\n",
        "dog: Mac & Cheese\r\n",
        "dog: Señor Désiré Waffles, shepherd mix, 4 years, <25 kg, good with cats & kids: ask us\r\n",
        "paper: letter\r\n",
        "puzzle: 9 hard 18446744073709551615\r\n",
        "dog: Bella, the black one\r\n",
        "dog: Bella, the brown one\r\n",
        "puzzle: 4 easy 0\r\n",
        "dog: Rex,\r\n",
        "dog: O'Malley\r\n",
        "dog: Pip\r\n",
        "dog: Tank, small\r\n",
      ].join(""),
    )
    expect run_command("out --page may.txt") == CommandResult {
      stdout: """
        8 by 8, easy, no. 7
        {grade_sentence(:easy, 10)}
        8 by 8, medium, no. 7
        {grade_sentence(:medium, 13)}
        9 by 9, hard, no. 18446744073709551615
        {grade_sentence(:hard, 22)}
        4 by 4, easy, no. 0
        {grade_sentence(:easy, 6)}
        Yard A: Zoë
        Yard B: Mac & Cheese
        Yard C: Señor Désiré Waffles
        Yard D: Bella
        Yard E: Bella
        Yard F: Rex
        Yard G: O'Malley
        Yard H: Pip
        Yard I: Tank
        Saved may-8x8-easy-7-key.txt
        Saved may-8x8-easy-7-key.svg
        Saved may-8x8-medium-7-key.txt
        Saved may-8x8-medium-7-key.svg
        Saved may-9x9-hard-18446744073709551615-key.txt
        Saved may-9x9-hard-18446744073709551615-key.svg
        Saved may-4x4-easy-0-key.txt
        Saved may-4x4-easy-0-key.svg
        Saved may-answers.svg
        Saved may-page.svg

        """,
    }
  })
}

test "a page of the largest puzzle, named after a file in a folder" with scenarios {
  with_tool(() => {
    write_file("issues/2027.04.txt", "puzzle: 16 medium 3")
    expect run_command("out --page issues/2027.04.txt") == CommandResult {
      stdout: """
        16 by 16, medium, no. 3
        {grade_sentence(:medium, 26)}
        Saved 2027.04-16x16-medium-3-key.txt
        Saved 2027.04-16x16-medium-3-key.svg
        Saved 2027.04-answers.svg
        Saved 2027.04-page.svg

        """,
    }
  })
}

test "a file's name keeps a dot that comes first, and a number loses its leading zero"
    with scenarios {
  with_tool(() => {
    write_file(".may", "puzzle: 6 easy 042\n")
    expect run_command("out --page .may") == CommandResult {
      stdout: """
        6 by 6, easy, no. 42
        {grade_sentence(:easy, 8)}
        Saved .may-6x6-easy-42-key.txt
        Saved .may-6x6-easy-42-key.svg
        Saved .may-answers.svg
        Saved .may-page.svg

        """,
    }
  })
}

test "last issue's puzzle is printed between the grades and the dogs" with scenarios {
  with_tool(() => {
    write_file(
      "april.txt",
      "puzzle: 6 easy 42\nlast: 8 hard 7\ndog: Bella, beagle, loves laps\ndog: Buddy\n",
    )
    expect run_command("out --page april.txt") == CommandResult {
      stdout: """
        6 by 6, easy, no. 42
        {grade_sentence(:easy, 8)}
        Last issue: 8 by 8, hard, no. 7
        Yard A: Bella
        Yard B: Buddy
        Saved april-6x6-easy-42-key.txt
        Saved april-6x6-easy-42-key.svg
        Saved april-answers.svg
        Saved april-page.svg

        """,
    }
  })
}

test "last issue's puzzle may be larger than the page's own" with scenarios {
  with_tool(() => {
    write_file("june.txt", "puzzle: 6 easy 42\npuzzle: 8 hard 7\nlast: 16 medium 3\n")
    expect run_command("out --page june.txt") == CommandResult {
      stdout: """
        6 by 6, easy, no. 42
        {grade_sentence(:easy, 8)}
        8 by 8, hard, no. 7
        {grade_sentence(:hard, 18)}
        Last issue: 16 by 16, medium, no. 3
        Saved june-6x6-easy-42-key.txt
        Saved june-6x6-easy-42-key.svg
        Saved june-8x8-hard-7-key.txt
        Saved june-8x8-hard-7-key.svg
        Saved june-answers.svg
        Saved june-page.svg

        """,
    }
  })
}

test "four puzzles and four dogs have room for last issue's answer, from an untidy file"
    with scenarios {
  with_tool(() => {
    write_file(
      "may.txt",
      [
        "  last :  9 hard 18446744073709551615 \r\n",
        "paper: letter\r\n",
        "puzzle: 9 easy 11\r\n",
        "puzzle: 9 medium 12\r\n",
        "puzzle: 9 hard 13\r\n",
        "puzzle: 6 easy 42\r\n",
        "dog: Mr. Wigglesworth III, Newfoundland mix, 4 years, house-trained, good with kids too\r\n",
        "dog: Zoë, Newfoundland mix, 4 years, house-trained, good with kids too\r\n",
        "dog: Mac & Cheese, Newfoundland mix, 4 years, house-trained, good with kids too\r\n",
        "dog: Pip, Newfoundland mix, 4 years, house-trained, good with kids too\r\n",
      ].join(""),
    )
    expect run_command("out --page may.txt") == CommandResult {
      stdout: """
        9 by 9, easy, no. 11
        {grade_sentence(:easy, 14)}
        9 by 9, medium, no. 12
        {grade_sentence(:medium, 17)}
        9 by 9, hard, no. 13
        {grade_sentence(:hard, 21)}
        6 by 6, easy, no. 42
        {grade_sentence(:easy, 8)}
        Last issue: 9 by 9, hard, no. 18446744073709551615
        Yard A: Mr. Wigglesworth III
        Yard B: Zoë
        Yard C: Mac & Cheese
        Yard D: Pip
        Saved may-9x9-easy-11-key.txt
        Saved may-9x9-easy-11-key.svg
        Saved may-9x9-medium-12-key.txt
        Saved may-9x9-medium-12-key.svg
        Saved may-9x9-hard-13-key.txt
        Saved may-9x9-hard-13-key.svg
        Saved may-6x6-easy-42-key.txt
        Saved may-6x6-easy-42-key.svg
        Saved may-answers.svg
        Saved may-page.svg

        """,
    }
  })
}

test "Hebrew and Arabic words are printed, and saved in a text key, just as they were typed"
    with scenarios {
  with_tool(() => {
    write_file(
      "march.txt",
      """
        puzzle: 6 easy 42
        dog: רקס, מעורב Labrador, אוהב ילדים!
        dog: ريكس, كلب Husky، يحب الأطفال!
        dog: Bella, answers to בלה too!
        """,
    )
    expect run_command("out --page march.txt") == CommandResult {
      stdout: """
        6 by 6, easy, no. 42
        {grade_sentence(:easy, 8)}
        Yard A: רקס
        Yard B: ريكس
        Yard C: Bella
        Saved march-6x6-easy-42-key.txt
        Saved march-6x6-easy-42-key.svg
        Saved march-answers.svg
        Saved march-page.svg

        """,
    }

    expect read_file("out/march-6x6-easy-42-key.txt") is some(key)
      and key.ends_with("yard A (רקס), so רקס sits at r1c4.\n")
  })
}

test "Korean and Japanese words are accepted on a nearly empty page" with scenarios {
  (words, name) = each(
    ("백설공주님멍멍짱", "백설공주님멍멍짱"),
    ("ポ".repeat(20), "ポ".repeat(20)),
    (
      "ポチ, とても人なつっこい柴犬の男の子です。散歩とボール遊びが大好きで、猫とも仲良しです。",
      "ポチ",
    ),
  )
  with_tool(() => {
    write_file("may.txt", "puzzle: 6 easy 42\ndog: {words}\n")
    expect run_command("out --page may.txt") == CommandResult {
      stdout: """
        6 by 6, easy, no. 42
        {grade_sentence(:easy, 8)}
        Yard A: {name}
        Saved may-6x6-easy-42-key.txt
        Saved may-6x6-easy-42-key.svg
        Saved may-answers.svg
        Saved may-page.svg

        """,
    }
  })
}

test "the largest puzzle has room for the longest Korean, Japanese and Chinese words"
    with scenarios {
  names = ["ポ".repeat(20), "백설공주님멍멍짱백설공주님멍멍짱백설공주", "大".repeat(20), "ポチ"]
  with_tool(() => {
    write_file(
      "july.txt",
      """
        paper: letter
        puzzle: 16 medium 3
        dog: {names[0]}, とても人なつっこい柴犬の男の子です。散歩とボール遊びが大好きで、猫とも仲良しです。とても人なつっこい柴犬の男の子です。。
        dog: {names[1]}, {"산책을좋아하는착한강아지".repeat(5)}
        dog: {names[2]}, {"这只小狗很友好，喜欢散步和玩球。".repeat(3)}它也很喜欢小朋友和小猫。
        dog: {names[3]}, {"パピプペポ".repeat(12)}
        """,
    )
    expect run_command("out --page july.txt") == CommandResult {
      stdout: """
        16 by 16, medium, no. 3
        {grade_sentence(:medium, 26)}
        Yard A: {names[0]}
        Yard B: {names[1]}
        Yard C: {names[2]}
        Yard D: {names[3]}
        Saved july-16x16-medium-3-key.txt
        Saved july-16x16-medium-3-key.svg
        Saved july-answers.svg
        Saved july-page.svg

        """,
    }
  })
}
