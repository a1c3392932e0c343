// What a visit starts with when its save is damaged, and what the keeper is told.
import widgets/toasts
import ../saves { Save, lost_jars, salvage }
import ../words/readings { describe_damage }

pub const storage_key = "drop"

fn saved_text() -> Text { Storage.get(:local, storage_key) else "" }

pub fn what_is_left() -> Save { salvage(saved_text()) }

pub fn tell_what_was_lost() {
  toasts.show(describe_damage(lost_jars(saved_text())), kind: :warning)
}
