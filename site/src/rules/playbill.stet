// The nine requests that were written by hand. Each one teaches something new.
import ./request { Request }
import ./staging { Plan, Tableau, kite }

pub type Act = boat | whale | cottage | mountains | cat | rocket | flower | reef | lighthouse

pub fn Act.request(self) -> Request { staging.stage(@name, @plan(), Int(self)) }

pub fn Act.next(self) -> Act? { Act.all.get(Int(self) + 1) }

// A kite's dye is the opposite of the color that's wished for. After its shape come its size, its
// place in the picture and its speed.
pub fn Act.plan(self) -> Plan {
  match self {
    :boat => Plan {
      wish: "A red boat under a yellow moon",
      hint: "When the kites' shadows fill their outlines, open your eyes for a second. "
        + "Each kite leaves its opposite color. If you miss one, press Wind back, or B.",
      lap_ms: 18_000,
      has_twins: false,
      tableaus: [
        Tableau {
          at: 6500,
          kites: [
            kite(:blue, :moon, 125, (105, -115), 110),
            kite(:blue, :star, 56, (-170, -105), 125),
          ],
        },
        Tableau {
          at: 14_000,
          kites: [
            kite(:teal, :boat, 240, (-30, 35), 120),
            kite(:gold, :waves, 330, (-10, 168), -140),
          ],
        },
      ],
    }
    :whale => Plan {
      wish: "A blue whale and a red balloon",
      hint: "Mind the twins: a blue kite won't leave a blue whale. Check the color key.",
      lap_ms: 18_000,
      tableaus: [
        Tableau {
          at: 8000,
          kites: [
            kite(:teal, :balloon, 160, (170, -70), -130),
            kite(:black, :cloud, 130, (-90, -145), 160),
          ],
        },
        Tableau { at: 16_500, kites: [kite(:gold, :whale, 320, (-70, 65), 140)] },
      ],
    }
    :cottage => Plan {
      wish: "A red cottage between green pines, under a yellow sun",
      hint: "The pines come from opposite sides. One glimpse catches them both.",
      lap_ms: 23_000,
      tableaus: [
        Tableau {
          at: 6000,
          kites: [
            kite(:magenta, :pine, 220, (-170, 10), 130),
            kite(:magenta, :pine, 160, (190, 40), -160),
          ],
        },
        Tableau { at: 13_500, kites: [kite(:blue, :sun, 130, (105, -125), -170)] },
        Tableau { at: 21_000, kites: [kite(:teal, :house, 195, (20, 45), 145)] },
      ],
    }
    :mountains => Plan {
      wish: "A white bird over faint violet mountains",
      hint: "Far things are faint. Give the mountains only half a stare.",
      lap_ms: 18_000,
      tableaus: [
        Tableau {
          at: 6500,
          stare: 45,
          kites: [
            kite(:green, :mountain, 390, (-55, 15), -170),
            kite(:green, :mountain, 230, (140, 57), 185),
          ],
        },
        Tableau { at: 15_000, kites: [kite(:black, :bird, 165, (60, -125), 175)] },
      ],
    }
    :cat => Plan {
      wish: "A bright aqua cat under a fading yellow moon",
      hint: "The cat comes first, but it has to be the freshest. Let it pass, and catch it on the next lap.",
      lap_ms: 22_000,
      tableaus: [
        Tableau {
          at: 13_000,
          kites: [
            kite(:blue, :moon, 190, (-130, -65), -140),
            kite(:blue, :star, 64, (20, -160), 170),
            kite(:blue, :star, 50, (225, -70), -190),
          ],
        },
        Tableau { at: 27_000, kites: [kite(:red, :cat, 230, (80, 75), -130)] },
      ],
    }
    :rocket => Plan {
      wish: "A white rocket with a long red trail, passing a violet planet",
      hint: "Fast kites smear. Catch the flame at its outline, and stare until your lids fall.",
      lap_ms: 22_000,
      tableaus: [
        Tableau {
          at: 6000,
          kites: [
            kite(:green, :planet, 200, (-85, -110), -150),
            kite(:blue, :star, 52, (150, -120), 180),
          ],
        },
        Tableau { at: 13_000, stare: 400, kites: [kite(:teal, :flame, 130, (-200, 60), 400)] },
        Tableau { at: 20_000, kites: [kite(:black, :rocket, 240, (125, 60), 170)] },
      ],
    }
    :flower => Plan {
      wish: "A yellow flower on a green stem",
      hint: "There's no blue flower today. But afterimages mix, and green and red make yellow.",
      lap_ms: 18_000,
      tableaus: [
        Tableau {
          at: 6500,
          kites: [
            kite(:magenta, :flower, 210, (0, -80), 135),
            kite(:magenta, :stem, 190, (0, 105), -135),
          ],
        },
        Tableau { at: 11_500, kites: [kite(:teal, :flower, 210, (0, -80), 150)] },
      ],
    }
    :reef => Plan {
      wish: "Red, yellow and violet fish in green weeds",
      hint: "These are quick. Watch each one come, and press just before it gets there.",
      lap_ms: 26_000,
      tableaus: [
        Tableau {
          at: 6000,
          kites: [
            kite(:magenta, :stem, 150, (-150, 105), 150),
            kite(:magenta, :stem, 110, (-40, 155), -180),
            kite(:red, :bubbles, 100, (215, -80), 200),
          ],
        },
        Tableau { at: 12_000, kites: [kite(:green, :fish, 140, (-195, -65), 200)] },
        Tableau { at: 18_000, kites: [kite(:blue, :fish, 150, (135, 110), 240)] },
        Tableau { at: 24_000, kites: [kite(:teal, :fish, 240, (25, -55), 280)] },
      ],
    }
    :lighthouse => Plan {
      wish: "A red lighthouse guiding a white boat over a blue sea",
      hint: "The grand finale, in five glimpses. The sea comes first, and the beam comes last.",
      lap_ms: 33_000,
      tableaus: [
        Tableau { at: 6000, kites: [kite(:gold, :waves, 440, (0, 150), -170)] },
        Tableau {
          at: 12_500,
          kites: [
            kite(:green, :cloud, 130, (0, -165), 190),
            kite(:red, :star, 46, (280, 20), -220),
          ],
        },
        Tableau { at: 18_500, kites: [kite(:black, :boat, 145, (120, 65), -180)] },
        Tableau { at: 24_500, kites: [kite(:teal, :lighthouse, 280, (-150, 0), 150)] },
        Tableau { at: 31_000, kites: [kite(:blue, :beam, 330, (50, -92), 230)] },
      ],
    }
  }
}
