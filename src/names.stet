// What a name may be, and when two are too alike to tell apart.
import error
import sql
import server/db { Tx }

// The name of an account, a student, a maneuver or a simulator version.
pub type Name = Text
  where not it.is_blank() and it.char_count() <= 200,
    "must have 1 to 200 characters, and not be blank"

fn are_alike(a: Str, b: Str) -> Bool { a.trim_chars(" ").equals_no_case_ascii(b.trim_chars(" ")) }

// This can't be a unique index, since an older database may hold names that are alike. It's still
// true at the commit because transactions are serializable.
pub fn check_is_free<T: sql.Named>(edit tx: Tx, name: Str, others: sql.Rows<T>) {
  if tx.all<Text>("select name from {others}").any(other => are_alike(name, other)) {
    fail error.conflict("That name is taken, ignoring case and outer spaces.", code: "name_taken")
  }
}
