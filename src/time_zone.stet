// The user's time zone, which says what today's date is.
import io
import zone { Zone }

// This does the job of `system.time_zone`, which main's claim about files rules out. If the zone is
// unknown, a form starts with the date in UTC, where it can be seen and corrected.
pub fn local() -> Zone {
  zone.local(rules()) catch _ { Zone.new_utc() }
}

// TZ is a zone's name, such as Europe/Berlin, or else is itself a rule, such as JST-9.
fn rules() -> List<u8> {
  setting = Env.get("TZ") else return io.read("/etc/localtime")
  name = setting.trim_prefix(":").trim_prefix("/usr/share/zoneinfo/")
  if name == "/etc/localtime" { return io.read("/etc/localtime") }
  zones: Path = "/usr/share/zoneinfo"
  file = zones.inside(name) else return copy name.bytes
  io.read(file) catch io.Error { reason: :missing, .. } { copy name.bytes }
}
