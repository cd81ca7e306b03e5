// How the page offers each tool. The buttons, the hint and the keys all come from here, and what a
// tool does is in tools.stet.
import icons { Drawing }
import widgets/shortcuts { Keys }
import ./minerals { Mineral }
import ./tools { Tool }

// The panel's two groups of buttons, in order.
pub const salts: List<Tool> = Mineral.all.map(mineral => Tool.grain(mineral))
pub const instruments: List<Tool> = [:prick, :pinch, :look, :stir]

claim every tool: Tool { salts.has(tool) or instruments.has(tool) }

pub type Emblem = swatch(Mineral) | icon(Drawing)

// `hint` shows while the tool is chosen, and `tip` while its button is pointed at.
pub data Description { label: Text, key: Keys, emblem: Emblem, hint: Text, tip: Text? = none }

pub fn describe(tool: Tool) -> Description {
  match tool {
    :grain(mineral) => Description {
      label: mineral.label,
      key: "{Int(mineral) + 1}",
      emblem: :swatch(mineral),
      hint: "Touch the jar to drop a grain. Drop two side by side, and their tubes may join.",
      tip: formula(mineral),
    }
    :prick => Description {
      label: "Prick",
      key: "n",
      emblem: :icon(icons.syringe),
      hint: "Touch the side of a growing tube, and a branch starts from the hole.",
    }
    :pinch => Description {
      label: "Pinch",
      key: "p",
      emblem: :icon(icons.fold_horizontal),
      hint: "Touch a tube to seal off its tip. The grain's salt has to find another way out.",
    }
    :look => Description {
      label: "Look",
      key: "l",
      emblem: :icon(icons.gauge),
      hint: "Touch a tube to read it. Everything that shares its pressure lights up.",
    }
    :stir => Description {
      label: "Stir",
      key: "s",
      emblem: :icon(icons.tornado),
      hint: "Touch a tube to dissolve more of its grain. More salt draws in water faster.",
    }
  }
}

table formula(mineral: Mineral) -> Str {
  :copper  => "Copper sulfate, CuSO₄"
  :nickel  => "Nickel sulfate, NiSO₄"
  :iron    => "Iron(III) chloride, FeCl₃"
  :cobalt  => "Cobalt chloride, CoCl₂"
  :calcium => "Calcium chloride, CaCl₂"
}
