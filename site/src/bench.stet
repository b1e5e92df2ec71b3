// The hub that's half built, which each tab keeps through a reload.
import json { Json }
import storage
import ./rules/build { BraceIndex, Build }

// `brace` is the one that's on the table, or none if the blades are.
pub data Unfinished is Json { build: Build, brace: BraceIndex? }

// Nobody asked for this save, so they aren't told if it fails.
live saved = storage.slot<Unfinished?>("bench", none, area: :session, shows_notice: false)

pub live kept = @saved.value

pub fn keep(unfinished: Unfinished?) { @saved.set(unfinished) }
