// The drill, which is saved in the browser after every answer. Other files can change it only
// through the functions here.
import storage
import ./drill { Drill, Turn }
import ./input_speed { InputSpeed }
import ./marking { Answer }
import ./recipe { Level }

// Everyone starts with the same gearbox.
const first_seed = 1

live saved = storage.slot("which-way-how-fast", Drill(first_seed))

pub live drill = @saved.value
pub live round = @drill.round()

// Whether to say that the saved record couldn't be read. That lasts until the next answer.
pub live has_lost_record = if @saved.found is some(found) {
  found.replaces_lost_record and found.scores.gearboxes == 0
} else {
  @saved.is_unreadable
}

pub fn answer(turn: Turn, given: Answer) { @saved.change(it => it.answer(turn, given)) }

pub fn deal_next() {
  seed = new_seed()
  @saved.change(it => it.deal_next(seed))
}

pub fn choose_level(level: Level) {
  seed = new_seed()
  change_keeping_notice(it => it.choose_level(level, seed))
}

pub fn set_input_speed(speed: InputSpeed?) {
  change_keeping_notice(it => it.set_input_speed(speed))
}

pub fn start_over() {
  seed = new_seed()
  @saved.change(it => it = Drill(seed, input_speed: it.input_speed))
}

// Any change saves over damaged text. So one that can come before an answer has the drill remember
// that the record was lost.
fn change_keeping_notice(change: fn(edit Drill)) {
  was_lost = @has_lost_record
  @saved.change(it => {
    if was_lost { it.note_lost_record() }
    change(edit it)
  })
}

fn new_seed() -> u32 { u32(Random.below(1 << 32)) }
