import ./template { Details, Line }
import ./tracking { Source }

// Whether `sent` counts as the passage line `saved`, whether kept or edited.
fn is_tracked(saved: Str, sent: Str) -> Bool {
  source = Source { lines: [Line.parse(saved)], details: Details() }
  not tracking.track([source], sent)[0].traces.is_empty()
}

test is_tracked {
  "module load gcc", "module\u{a0}load\u{a0}gcc"    => true
  "module purge", "Run “module purge” first."       => true
  "Загрузите модуль", "ЗАГРУЗИТЕ МОДУЛЬ"            => true
  "กรุณาโหลดโมดูลก่อนส่งงาน", "กรุณาโหลดโมดูลก่อนส่งงานครับ" => true
  "module purge", "Run “make clean” first."         => false
}
