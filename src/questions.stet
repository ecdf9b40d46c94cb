// Keeps the questions that are waiting for a file to be read, and the recent answers. Questions
// need no genuine ticket, so anyone can send any number, and all that's kept of them is bounded.
// Every task shares this state, so a panic here would end the whole server.
import net
import tasks
import ./recent { Recent }
import ./storage { Name }
import ./wire { Answer, Ticket }

const max_waiting = 1024

// At least this many are remembered, and at most twice as many.
const min_answers = 1024

pub shared port Questions = Desk { ask, next_batch, remember }

// The asker made up the ticket, so it proves nothing. It tells a repeat from a new question.
pub data Question { ticket: Ticket, asker: net.Peer, name: Name }

// Questions that one reading of a file will answer. They all came before it began, so it can't tell
// any of them about a file that had already gone.
pub data Batch { name: Name, questions: List<Question> }

// A client repeats its question many times in a round trip, and the repeats shouldn't each cost a
// reading. An answer is kept only for its own question, since a file can change at any time.
pub type Desk { waiting: List<Question> = [], answers: Recent<Question, Answer> }
  claim @waiting.size <= max_waiting
  claim @answers.min_size == min_answers and @answers.size() <= 2 * min_answers

pub fn Desk.new() -> Desk { Desk { answers: Recent.new(min_answers) } }

pub const question_arrived = tasks.Notify.new()

// Returns the answer, if this question has already had one.
pub fn Desk.ask(edit self, take question: Question) -> Answer? {
  claim never panics

  // It gets its own earlier answer or one turn in the queue, and never both.
  claim if result is some(reply) { @answers.holds(old question, reply) }
  claim @waiting == old @waiting or (result is none and @waiting == old @waiting + [old question])

  if @answers.get(question) is some(reply) { return reply }

  // What doesn't fit is lost, as on the network, and clients allow for that.
  if @waiting.size < max_waiting and not @waiting.has(question) {
    @waiting.push(question)
    question_arrived.wake_all()
  }

  none
}

// Takes the question that has waited longest, and the others about its file.
pub fn Desk.next_batch(edit self) -> Batch? {
  claim never panics
  claim (result is none) == (old @waiting).is_empty()

  // Each question leaves the queue once, for a reading of its own file.
  claim if result is some(batch) {
    batch.questions == (old @waiting).filter(question => question.name == batch.name)
      and @waiting == (old @waiting).filter(question => question.name != batch.name)
  }

  name = (try @waiting.first()).name
  questions = @waiting.filter(question => question.name == name)
  @waiting.retain(question => question.name != name)
  Batch { name, questions }
}

pub fn Desk.remember(edit self, questions: [Question], reply: Answer) {
  claim never panics

  // No other question gets this answer, or loses or gains a turn.
  claim @waiting == (old @waiting).filter(question => not questions.has(question))
  claim every other: Question, remembered: Answer {
    if @answers.holds(other, remembered) {
      (old @answers).holds(other, remembered) or (questions.has(other) and remembered == reply)
    }
  }

  for question in questions { @answers.put(question, reply) }

  // Repeats may have come during the reading.
  @waiting.retain(question => not questions.has(question))
}
