// Tries questions and labels of every kind of character.
import server/scenarios
import ./clients { add_kiosk, hire, instructor, join, leave, sign_up, with_server }

with scenarios

// Unicode's white space, Cc and Cf, and then some that are none of those, though hard to see.
const unseen: Str = " \t\n\r\u{85}\u{A0}\u{1680}\u{2003}\u{2028}\u{2029}\u{3000}\u{0}\u{1B}\u{7F}\u{9F}\u{AD}\u{600}\u{180E}\u{200B}\u{200D}\u{202E}\u{2060}\u{FEFF}\u{E0001}\u{E007F}"
const seen: Str = "a?为\u{1F914}\u{301}\u{2800}\u{3164}\u{FE0F}\u{E000}\u{378}"

test "a question or a label is refused just if it's blank, and is otherwise kept as typed" {
  with_server(() => {
    (tara, ann) = (hire("tara"), sign_up("ann"))
    for blank in unseen.chars.map(c => "{c}") + [copy unseen] {
      expect join(ann, blank).status() == 400 and add_kiosk(blank).status() == 400
    }

    for text in seen.char_list().flat_map(c => ["{c}", "{unseen}{c}{unseen}"]) {
      expect join(ann, text).status() == 201
      expect tara.get("/queue").text_at("waiting.0.question") == text
      _ = leave(ann)

      (kiosk, prof) = (add_kiosk(text), instructor())
      expect prof.get("/kiosks").text_at("kiosks.0.label") == text
      _ = prof.delete("/kiosks/{kiosk.text_at("id")}")
    }
  })
}
