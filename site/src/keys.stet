// The keyboard's shortcuts, which work while there's feeding to do.
import widgets/shortcuts { Command }
import ./game

pub type Move = select(slot: Int) | call_new | rename | move_on

pub fn commands() -> List<Command<Move>> {
  if game.survey.stage != :feeding { return [] }
  [
    Command { id: Move.select(0), label: "Fish A", keys: "a" },
    Command { id: Move.select(1), label: "Fish B", keys: "b" },
    Command { id: Move.select(2), label: "Fish C", keys: "c" },
    Command { id: Move.call_new, label: "New fish", keys: "n" },
    Command { id: Move.rename, label: "Rename", keys: "r" },
    Command { id: Move.move_on, label: "Throw a pinch", keys: "t" },
  ]
}

pub fn play(move: Move) {
  match move {
    :select(slot) => game.select(slot)
    :call_new => game.call_new()
    :rename => game.start_renaming_selected()
    :move_on => game.move_on()
  }
}
