// The demo's story. Its styles and cues are types of its own.

import dialogue { Passage }

pub type Look = loud | whisper | name
pub type Cue = knock | thunder | lamp(Bool) | get_match

pub type Scene = door | keeper | stairs | refusal | ending

pub fn passage(scene: Scene) -> Passage<Look, Cue> {
  match scene {
    :door => Passage {
      id: scene.name,
      parts: [
        :cue(:lamp(true)),
        :text("Rain, wind, and one lit window on the whole black coast. You knock."),
        :cue(:knock),
        :pause(900ms),
        :text(" Nothing. You knock again,"),
        :cue(:knock),
        :text(" and somebody begins, very slowly, to come down a great many stairs."),
      ],
    }
    :keeper => Passage {
      id: scene.name,
      speaker: "Keeper",
      parts: [
        :text("Nobody comes to "),
        :styled(:name, "Gannet Rock"),
        :text(" in weather like this. Still, that lamp hasn't failed in forty"),
        :cue(:thunder),
        :cue(:lamp(false)),
        :text("—"),
        :pause(1200ms),
        :speed(35),
        :styled(:whisper, "\nOh dear."),
        :page_break,
        :speed(180),
        :styled(:loud, "The ferry's still out there! "),
        :speed(100),
        :text("Here's my last match."),
        :cue(:get_match),
        :text(" Are your knees any good?"),
      ],
      choices: ["Run for the stairs", "Ask about the lift"],
    }
    :refusal => Passage {
      id: scene.name,
      speaker: "Keeper",
      parts: [:text("The lift? "), :pause(600ms), :text("It's a bucket. "), :styled(:loud, "Go!")],
    }
    :stairs => Passage {
      id: scene.name,
      parts: [
        :text("Two hundred and twelve steps. The match spits, "),
        :speed(30),
        :styled(:whisper, "thinks about it, "),
        :speed(100),
        :text("and catches."),
        :cue(:lamp(true)),
        :pause(700ms),
        :text(" Far out in the dark, a horn says thank you."),
      ],
    }
    :ending => Passage {
      id: scene.name,
      parts: [:text("The end. Go round again, and f will skip what you've read.")],
      choices: ["Begin again"],
    }
  }
}

pub table next(scene: Scene, picked: Size?) -> Scene {
  :door    | _       => :keeper
  :keeper  | some(0) => :stairs
  :keeper  | _       => :refusal
  :refusal | _       => :stairs
  :stairs  | _       => :ending
  :ending  | _       => :door
}
