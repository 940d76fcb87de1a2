// Banks with a pair table of their own.
import server/scenarios { CommandResult, read_file, read_file_bytes, run_command, write_file }
import ../fixtures { inn_game, inn_map }
import ../main { expect_shortfalls, quotes, with_game, with_sample }
import ../sample

test "a game with pairs is exported in plain letters, and goes back untouched" with scenarios {
  with_game(inn_game, inn_map, () => {
    exported = run_command("export game map").stdout
    expect quotes(exported) == [`the cat{pause 48} is on the mat`, "the mat", "then rest"]
    write_file("same", exported.replace("< the mat\n>", "< the mat\n> the mat"))
    expect run_command("insert game map same -o new")
      == CommandResult { stderr: "Wrote new, with 1 of 3 messages translated.\n" }
    expect read_file("new") == inn_game
  })
}

test "a game whose message uses a bad entry is refused" with scenarios {
  with_game(inn_game, inn_map, () => {
    write_file("bad", inn_game.replace("the HEADER", "the\u{1}HEADER"))
    expect run_command("export bad map") == CommandResult {
      exit_code: 2,
      stderr: "reinsert: bad: inn.0 (pointer 0x0010): its message has the pair 0x31, whose entry isn't two letters or spaces\n",
    }
  })
}

test "a translation that only fits with pairs goes in" with scenarios {
  with_game(inn_game, inn_map, () => {
    write_file("script", "[inn.0]\n> the the the the\{pause 48} the the the the mat")
    expect run_command("insert game map script -o new").exit_code == 0
    expect quotes(run_command("export new map").stdout)
      == [`the the the the{pause 48} the the the the mat`, "the mat", "then rest"]
  })
}

test "new entries make room for a translation, and the rest is stored with them" with scenarios {
  with_game(inn_game, inn_map, () => {
    write_file("fits", "[inn.0]\n> ez du ez da\{pause 48} ez dago eta ez daki\n[inn.1]\n> daki\n")
    expect run_command("insert game map fits -o new") == CommandResult {
      stderr: "bank inn: uses 37 of 38 bytes\nWrote new, with 2 of 3 messages translated.\n",
    }

    expect quotes(run_command("export new map").stdout)
      == [`ez du ez da{pause 48} ez dago eta ez daki`, "daki", "then rest"]
    expect read_file_bytes("new") is some(patched)
      and patched[10..16] == "HEADER"
      and patched[54..] == "END"
  })
}

test "a shortfall counts bytes after pairing" with scenarios {
  long = """
    [inn.0]
    > ez du ez da\{pause 48} ez dago eta ez daki ez dabil ez dator
    [inn.1]
    > dator
    """
  listed = """
    bank inn: needs 51 bytes and has 38, so it's 13 short
      inn.0: no room for its 41 bytes, shared with inn.1

    """
  with_game(inn_game, inn_map, () => expect_shortfalls(long, listed))
}

const village_bank = """
  bank village 0x0100..0x0600 0x8000
  table elder 0x0100 3
  table shop 0x0106 4
  pairs 0x90 0x0600 64
  text 0x0120..0x0200
  spare 0x0200..0x03D4
  """

// Without pairs, this takes 1,038 bytes.
const village_script = """
  [elder.0]
  > Egun on, \{name 0}!\{pause 30} Ondo egin al duzu lo bart gauean? Arrantzaleen ontziak ez
  > dira oraindik portura itzuli. Nire aita itsasargira joan zen bart, eta ez da etxera
  > itzuli.
  [elder.1]
  > Inork ez du itsasargiko zaindaria ikusi azken hiru egunetan. Basoa zeharkatzen duen bidea
  > oso arriskutsua da. Hartu giltza hau, eta ez ezazu galdu, mesedez. Eraman \{name 1}
  > zurekin. Eskerrik asko guztiagatik. Bidaia ona izan!
  [elder.2]
  > Bidaia ona izan!
  [shop.0]
  > Begira!\{pause 15} Argi bat ikusten da itsasoan! Gela batek hamar txanpon balio ditu gau
  > bakoitzeko. Olioa behar dugu lanpara berriro pizteko. Itzuli hona ekaitza amaitzen denean.
  [shop.1]
  > Ur-jauziaren atzean kobazulo zahar bat dago. Mendian sorgin bat bizi dela esaten dute
  > herrian. Ni ere marinela izan nintzen gaztea nintzenean. Atea giltzaz itxita dago beste
  > aldetik.
  [shop.2]
  > Ez daukazu hori ordaintzeko adina diru. Zubia ibaira erori zen aurtengo neguan. Nire
  > ahizpak arraina saltzen du azokan.
  [shop.3]
  > Zer ari zarete hemen, haurrak? Herri osoa zurekin zorretan dago, \{name 0}. Gaur gauean jai
  > handia egingo dugu herriko plazan. Galdetu errementariari.\{pause 30} Hark dena daki.
  """

const village_wrapped = """
  Egun on, \{name 0}!\{pause 30} Ondo egin\{line}al duzu lo bart gauean?\{line}Arrantzaleen ontziak ez dira\{box}oraindik portura itzuli. Nire aita\{line}itsasargira joan zen bart, eta\{line}ez da etxera itzuli.
  Inork ez du itsasargiko\{line}zaindaria ikusi azken hiru\{line}egunetan. Basoa zeharkatzen\{box}duen bidea oso arriskutsua da.\{line}Hartu giltza hau, eta ez ezazu\{line}galdu, mesedez. Eraman\{box}\{name 1} zurekin. Eskerrik\{line}asko guztiagatik. Bidaia ona\{line}izan!
  Bidaia ona izan!
  Begira!\{pause 15} Argi bat ikusten da\{line}itsasoan! Gela batek hamar\{line}txanpon balio ditu gau\{box}bakoitzeko. Olioa behar dugu\{line}lanpara berriro pizteko. Itzuli\{line}hona ekaitza amaitzen denean.
  Ur-jauziaren atzean kobazulo\{line}zahar bat dago. Mendian sorgin\{line}bat bizi dela esaten dute\{box}herrian. Ni ere marinela izan\{line}nintzen gaztea nintzenean.\{line}Atea giltzaz itxita dago beste\{box}aldetik.
  Ez daukazu hori ordaintzeko\{line}adina diru. Zubia ibaira erori\{line}zen aurtengo neguan. Nire\{box}ahizpak arraina saltzen du\{line}azokan.
  Zer ari zarete hemen,\{line}haurrak? Herri osoa zurekin\{line}zorretan dago, \{name 0}.\{box}Gaur gauean jai handia egingo\{line}dugu herriko plazan. Galdetu\{line}errementariari.\{pause 30} Hark dena daki.
  """

test "with 64 entries, ordinary Basque shrinks by more than a third" with scenarios {
  with_sample(() => {
    write_file("village", sample.map_text.cut_text("bank village").0 + village_bank)
    write_file("script", village_script)
    expect run_command("insert game village script -o new") == CommandResult {
      stderr: "bank village: uses 641 of 692 bytes\nWrote new, with 7 of 7 messages translated.\n",
    }

    expect quotes(run_command("export new village").stdout).join("\n") == village_wrapped
    patched = read_file_bytes("new") else panic("it was written")
    for (start, end) in [(0, 0x100), (0x10E, 0x120), (0x3D4, 0x600), (0x680, 0x800)] {
      expect patched[start..end] == sample.game()[start..end]
    }
  })
}
