// Why a run can't start from a state, or couldn't save one.
import io
import ./settings { Settings }

pub type Problem =
  | in_use
  | lock_leads_nowhere
  | is_an_input
  | not_a_state
  | damaged
  | other_settings(remembered: Settings, given: Settings)
  | flow_too_long(span: Duration)
  | inaccessible(io.Error)
  | not_saved(io.Error)

pub data StateError { name: Text, problem: Problem }

pub fn StateError.message(self) -> Text {
  refusal = "can't use the state {@name}"
  match @problem {
    :in_use => "{refusal}: another run is using it"
    :lock_leads_nowhere => "{refusal}: its lock file is a link to a missing file"
    :is_an_input => "{refusal}: it's also a FILE"
    :not_a_state => "{refusal}: it isn't a state that flowmeter saved"
    :damaged => "{refusal}: it's cut short or damaged"
    :other_settings(remembered, given) =>
      "{refusal}: its flows were kept with {remembered.options_unlike(given)}"
    :flow_too_long(span) => "{refusal}: one of its flows is already so long that it needs at least --active-timeout {span}"
    :inaccessible(e) => "{refusal}: {e}"
    :not_saved(e) => "can't save the state {@name}: {e}"
  }
}
