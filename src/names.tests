// When two names are the same, both in scenes and for the key that they're compared by.
import json
import random
import server/scenarios
import ./stall { is_refused, open_stall, sign_up, with_server }

with scenarios

test "a taster gets one plate, however their name is typed" {
  with_server(() => {
    ann = open_stall()
    expect ann.serve("Zoë").status() == 201
    for name in ["Zoë", " ZOË ", "zoe\u{308}"] {
      expect is_refused(ann.serve(name), "already_served")
    }

    expect ann.serve("\u{a0}").status() == 400
    expect ann.serve("é".repeat(101)).status() == 400
    expect ann.serve("Zoë B").int_at("number") == 2
  })
}

test "a slip in typing doesn't make another taster, and another spelling does" {
  with_server(() => {
    ann = open_stall()
    expect ann.serve("Mary O'Neill").status() == 201
    for name in [
      "mary  o'neill",
      "Mary O\u{2019}Neill",
      "Mary\u{a0}O'Neill",
      "Mary \u{200b} O'Neill",
      "\u{feff} Mary O'Neill",
    ] {
      expect is_refused(ann.serve(name), "already_served")
    }

    for name in ["Mary ONeill", "MaryO'Neill", "Jo  Lee"] {
      plate = ann.serve(name)
      expect plate.status() == 201 and plate.text_at("taster") == name
    }
  })
}

test "a slip in typing doesn't make another cheese" {
  with_server(() => {
    refusal = sign_up("ann").post("/tastings", `{"cheese_a":"Farm Brie","cheese_b":"farm  brie"}`)
    expect is_refused(refusal, "same_cheese", status: 400)
  })
}

test "a name that looks blank is refused, and uses up no plate" {
  with_server(() => {
    ann = open_stall()
    for name in ["\u{200b}", " \u{2060} "] { expect ann.serve(name).status() == 400 }
    expect ann.serve("Zoë").int_at("number") == 1
  })
}

test "a Turkish name is one taster, or one cheese, in any case" {
  with_server(() => {
    ann = open_stall()
    for name in ["Yılmaz", "Işık", "İpek"] { expect ann.serve(name).status() == 201 }
    for name in ["YILMAZ", "Yilmaz", "IŞIK", "ipek", "IPEK", "I\u{307}pek"] {
      expect is_refused(ann.serve(name), "already_served")
    }

    expect ann.serve("Isik").status() == 201
    newest_first = ann.helper.get("/helper/plates")
    expect List.filled_by(4, at => newest_first.text_at("items.{at}.taster"))
      == ["Isik", "İpek", "Işık", "Yılmaz"]

    refusal = ann.seller.post("/tastings", `{"cheese_a":"Işık","cheese_b":"IŞIK"}`)
    expect is_refused(refusal, "same_cheese", status: 400)
  })
}

const invisibles = "\u{ad}\u{200b}\u{200c}\u{200d}\u{200e}\u{200f}\u{2060}\u{feff}"
const spaces = " \t\n\u{85}\u{a0}\u{2003}\u{200a}\u{2028}\u{202f}\u{3000}"

fn drawn_from(choices: Str, count: Int, edit rng: random.Rng) -> Text {
  chars = choices.char_list()
  List.filled_by(count, _ => "{chars[rng.below(chars.size)]}").join("")
}

// Types a name with slips anywhere, of every kind that mustn't matter.
fn mistyped(name: Str, edit rng: random.Rng) -> Text {
  var typed = drawn_from(spaces + invisibles, 1 + rng.below(3), edit rng)
  for char in name.chars {
    typed.add(match char {
      ' ' => drawn_from(spaces + invisibles, rng.below(3), edit rng)
        + drawn_from(spaces, 1, edit rng)
      '\'' => drawn_from("'\u{2018}\u{2019}", 1, edit rng)
      'ë' if rng.below(2) == 0 => "e{drawn_from(invisibles, rng.below(2), edit rng)}\u{308}"
      else => drawn_from("{char}{unicode.upper_char(char)}", 1, edit rng)
    })

    typed.add(drawn_from(invisibles, rng.below(2), edit rng))
  }

  typed + drawn_from(spaces + invisibles, rng.below(3), edit rng)
}

// The last four have a character that's next to one of those that are ignored, or looks like one.
const spellings = [
  "zoë o'neill",
  "zoe o'neill",
  "zoëo'neill",
  "zoë oneill",
  "zoë o' neill",
  "zoë o''neill",
  "zoë o'neill\u{2010}",
  "zoë o'neill\u{2061}",
  "zoë o\u{201a}neill",
  "zoë o\u{2bc}neill",
]

test "names match if, and only if, they're spelled alike, whatever the slips" (seed: Int) {
  with_server(() => {
    ann = open_stall()
    var rng = random.new(seed)
    for spelling in spellings {
      typed = mistyped(spelling, edit rng)
      expect ann.serve(typed).text_at("taster") == typed
      expect ann.serve(spelling).status() == 409

      other = mistyped(spellings[0], edit rng)
      cheeses = json.object().put("cheese_a", typed).put("cheese_b", other).finish()
      expect ann.seller.post("/tastings", cheeses).status()
        == if spelling == spellings[0] { 400 } else { 201 }
    }

    expect ann.serve(mistyped("", edit rng)).status() == 400
  })
}

test "no character's case or form makes another name" {
  for code in 0..0x2_0000 {  // No later character has a case.
    name = "{Char.of(u32(code)) else continue}"
    for other in [unicode.upper(name), unicode.lower(name), unicode.nfd(name)] {
      expect other == name or name_key(other) == name_key(name)
    }
  }
}

// Unicode puts the last two, which go below a letter, between an İ's I and its dot.
const accents = ["", "\u{301}", "\u{308}", "\u{301}\u{307}", "\u{323}", "\u{328}"]

test "every i is one letter, and its other accents still count" {
  for letter in ["i", "I", "ı", "İ", "I\u{307}", "i\u{307}", "I\u{200b}\u{307}", "İ\u{307}"] {
    for accent in accents {
      for other in accents {
        expect (name_key("a{letter}{accent}z") == name_key("ai{other}z")) == (accent == other)
      }
    }

    expect name_key("{letter}ż") != name_key("{letter}z")
  }
}
