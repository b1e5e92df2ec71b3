// The hub that's half built, which each tab keeps through a reload.
import json { Json }
import storage
import ./rules/build { BraceIndex, Build }
import ./workshop/looking_back
import ./workshop/workpiece

// `brace` is the one that's on the table, or none if the blades are.
pub data Unfinished is Json { build: Build, brace: BraceIndex? }

// Nobody asked for this save, so they aren't told if it fails.
live saved = storage.slot<Unfinished?>("bench", none, area: :session, shows_notice: false)

pub live kept = @saved.value

fn keep(unfinished: Unfinished?) { @saved.set(unfinished) }

live unfinished: Unfinished? = match looking_back.bench_step {
  :blades if not workpiece.build.loose.is_empty() =>
    some(Unfinished { build: workpiece.build, brace: none })
  :brace(index) => some(Unfinished { build: workpiece.build, brace: index })
  else => none
}

task keep_the_bench {
  run while looking_back.bench_step != :waiting
  restart on @unfinished

  keep(@unfinished)
}
