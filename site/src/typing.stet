// What has been typed in the phrase forms and not yet saved. It lasts as long as the browser's tab.
// A form goes by the phrase that it rewords, which is none for a new one.
import json { Json }
import storage
import ./phrase { Phrase }

data Forms { texts: Map<Text, Text> = Map() }

Forms is Json

live kept = storage.slot("typing", Forms {}, area: :session, shows_notice: false)

fn key_for(form: read Phrase?) -> Text { form?.text() else "" }

pub fn text_in(form: read Phrase?) -> Text? { @kept.value.texts.get(key_for(form)) }

pub fn keep(form: read Phrase?, text: Str) { @kept.change(it => it.texts[key_for(form)] = text) }

pub fn discard(form: read Phrase?) { @kept.change(it => _ = it.texts.swap_remove(key_for(form))) }
