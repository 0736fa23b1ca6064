// Haggling from the keyboard.
import widgets/shortcuts { Command }
import ../shopping
import ../words { Letter, alphabet, word_length }

pub type Action = previous_tile | next_tile | clear_letter | walk_away | take_back | pick(Letter)

// These are the ones that the help lists.
pub const named_commands: List<Command<Action>> = [
  Command { id: :previous_tile, label: "Previous tile", keys: "left" },
  Command { id: :next_tile, label: "Next tile", keys: "right" },
  Command { id: :clear_letter, label: "Put the letter back", keys: "backspace" },
  Command { id: :walk_away, label: "Walk away", keys: "-" },
  Command { id: :take_back, label: "Take back", keys: "mod+z" },
]

pub const commands = named_commands + alphabet.flat_map(letter_commands)
pub const commands_at_a_deal = named_commands.filter(command => command.id == :take_back)

fn letter_commands(letter: Letter) -> List<Command<Action>> {
  name = "{Char(letter)}"
  ["", "shift+"].map(held => Command {
    id: Action.pick(letter),
    keys: held + name.lower_ascii(),
    label: name,
  })
}

pub fn perform(chosen: Action) {
  position = shopping.draft.position
  match chosen {
    :previous_tile => shopping.pick_position((position - 1).floor_mod(word_length))
    :next_tile => shopping.pick_position((position + 1) % word_length)
    :clear_letter => shopping.pick_position(position)
    :walk_away => shopping.walk_away()
    :take_back => shopping.take_back()
    :pick(letter) => shopping.pick_letter(letter)
  }
}
