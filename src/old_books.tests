// Books that earlier releases saved.
import codec
import server/scenarios { HostProcess, write_file }
import ./detective { read_scene }
import ./machine { press, start, stored_book }
import ./main
import ./player { Player }

// The program saved these two before there was a u, from --seed 3. The first is after 3=30.
const old_book = """
  VGhlIERyYWdvbidzIE1pc2NvdW50CpQBAABFe8mGhaINrEv3WL9icuhkH86nJ5wEeojdHxIJSiKRDtJbH20sEKdF2U4GH81k
  aUfoL3I0gnIm89wBpwM4FArS5OkAAAAAAAAAAAAAAAAAAAAAAAAAAAABgrUA3hCHdxLrSXpU/GV5a3Z8bpzAlxevA1AdJEKs
  txkcAsAN+RkOARl2AuAZdgIZLAHgGSwBGcwB4BnMARgm4BgmGZsB4BmbARm9AeAZvQEZAgPgGQIDGZQB4BmUARnqAeAZ6gEZ
  7gLgGe4CGXUB4Bl1ARmQAeAZkAEZsgLgGbICGXcD4Bl3A+kPHAJ2Ah4AzAEmAJsBvQECA5QB6gHuAnUBkAGyAncDQKMEJB/f
  MPp6wJAFRUNyeXB0AAAKSkxhdmEgU2hlbGYABQ9GR3JvdHRvAApgQFhnU28gY2hlc3QgMyBob2xkcyAzMCwgeW91IHNheS4g
  SXQgYWxsIGJhbGFuY2VzIG5vdywgYnV0IGlzIGl0IHRydWU/IFByZXNzIHMgdG8gc2hvdyBtZS4gWW91IGdldCBvbmUgdHJ5
  LmA=
  """

// Case 1 was won and dealt again. Case 2 waits, after a recount, 1=189, a hint and 2=5.
const old_book_with_waiting_case = """
  VGhlIERyYWdvbidzIE1pc2NvdW50CuACAAAmXjc4haINrEv3WL9icuhkH1YSTEuz/zaRH+DrH/xmpaW7H3N5E72KwJOCH7dE
  k3hS48GzgnIm89wBpwM4FArS5OkDAQAAAAAAAAAAAAAAAAAAAAAAAAABgrUA3hCHdxLrSXpU/GV5a3Z8bpzAlxevA1AdJEKs
  txm2A+AZtgMYauAYahk7AuAZOwIYyOAYyBliAuAZYgIZHALgGRwCGY4D4BmOAxmDAuAZgwIZLAHAFqUYHhmaAeAZmgEZYgHg
  GWIBGUwD4BlMAxl9AuAZfQIYvuAYvhlxAeAZcQHpD7YDagA7AsgAYgIcAo4DgwIsAZoBYgFMA30CvgBxAUCjBCQf3zD6esCQ
  BUZHcm90dG8AAApETmVzdAAFD0tCb25lIENlbGxhcgAKYEBYjk15IGNsZXJrJ3MgbGlzdCBpcyAyNzAgY29pbnMgb3Zlciwg
  YW5kIEkgc21lbGwgMSBtaXN0YWtlLiBGaW5kIHRoZSByb29tIHRoYXQncyBvZmYsIGFuZCB0aGVuIHRoZSBlbnRyaWVzIGlu
  IGl0IHRoYXQgY291bGQgbGVhdmUganVzdCB0aGF0IGdhcC5iAoK1AN4Qh3cS60l6VPxleWt2fG6cwJcXsgNQHSRCrLcZegHA
  DfkYvRldAuAZXQIZoALgGaACGUAB4BlAARlOAeAZTgEY0uAY0hnGAuAZxgIZ8ALgGfACDOAMGZcC4BmXAhm9AeAZvQEYP+AY
  PxlYAuAZWAIZDAPgGQwDGaYB4BmmARkcAuAZHAIN4A0ZCAHgGQgB6RK9AAUAoAJAAU4B0gDGAvACDACXAr0BPwBYAgwDpgEc
  Ag0ACAFAowQkH98w+nrAkAZGR3JvdHRvAAAMSkxhdmEgU2hlbGYABhJIT2xkIE1pbmUADGHAbAJBAFg6U28gY2hlc3QgMiBo
  b2xkcyA1LCB5b3Ugc2F5LiBUaGUgc3VtcyBkb24ndCBhbGwgYWdyZWUgeWV0Lg==
  """

fn start_from(book: Str) -> HostProcess {
  write_file("B", codec.from_base64(book) else panic("it isn't base64"))
  start("--book B")
}

test "a book from before there was a u opens, with nothing to take back" with scenarios {
  scenarios.run(main.main, autostart: false, () => {
    game = start_from(old_book)
    expect press(game, "").contains("300 → 30")
    screen = press(game, "u")
    expect screen.contains("nothing to take back") and screen.contains("300 → 30")
    expect not press(game, "3=\r").contains("300 → 30")
    expect press(game, "u").contains("300 → 30")
  })
}

test "such a book keeps its stars, its waiting case and its next deal" with scenarios {
  scenarios.run(main.main, autostart: false, () => {
    game = start_from(old_book_with_waiting_case)
    var twin = Player.with_seed_3()
    expect press(game, "b") == twin.press("1\r1=270\rsn1\r1=189\rh2=5\rb1b")
    expect read_scene(press(game, "2")) == read_scene(twin.press("2"))
    expect press(game, "u").contains("nothing to take back")
    expect press(game, "2=\rs").contains("The list is right. ★★☆")
    expect read_scene(press(game, "n")) == read_scene(twin.press("2=\rsn"))
  })
}

test "an invitation that an older book kept as his last words can't lose the case" {
  var player = Player.with_seed_3()
  invitation = player.hear("3=30\r")
  _ = player.press("1\r")
  var saved = player.app.saved()
  saved.current.remark = invitation
  player = Player.from_saved(saved)
  expect player.hear("s").contains("Type 1=270 ") and player.app.inquiry.stage is :open
}

// From --case 4 --seed 7, after 1=5 and a hint. It has burnt rooms, and the hint to restore a
// chest.
const book_with_burnt_rooms = """
  VGhlIERyYWdvbidzIE1pc2NvdW50Cp0BAABMrFbjhaINrEv3WL9icuhkH76CWBBg/llZH6Wc48MKd+ogH4y3ugzedqzBH3fA
  jBO+X+pdgnIm89wEpwM4FArS5OkAAAAAAAAAAAAAAAAAAAAAAAAAAAAEgrUA3hCIdxLrSXpU/GV5a3Z8bpwq3cCXF7QDUB0k
  Qqy3GakD4BmpAxnCAeAZwgEZpwHgGacBGGzgGGwZrgPgGa4DGMHADKYYixnAA+AZwAMYvuAYvhmNAuAZjQIZVQHgGVUBGILg
  GIIZCQPgGQkDGXMB4BlzARlEAuAZRAIYIMAoYBlAARhS4BhSGWgB4BloARgZ4BgZGSYC4BkmAhgi4Bgi6RQFAMIBpwFsAK4D
  wQDAA74AjQJVAYIACQNzAUQCIABSAGgBGQAmAiIAQKQEJB/fMPp6wJAFSkdyZWF0IEhhbGwBAApETmVzdAEFD0hPbGQgTWlu
  ZQAKFEZHcm90dG8AD2HBAnsAQKECe8ce1xmpAwBYM0NoZXN0IDEgd2FzIHJpZ2h0IGFzIGl0IHdhcy4gVHlwZSAxPSB0byBy
  ZXN0b3JlIGl0LmA=
  """

test "a book from since there was a u opens, and the same moves still save the same bytes"
    with scenarios {
  scenarios.run(main.main, autostart: false, () => {
    seen = press(start("--book A --case 4 --seed 7"), "1=5\rh")
    game = start_from(book_with_burnt_rooms)
    expect press(game, "") == seen and stored_book() == stored_book("A")
    expect press(game, "u").contains("Chest 1 is back to 937")
  })
}
