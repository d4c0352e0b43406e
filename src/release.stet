// What's saved about the release of results.
import json { Json }
import server/store

// The ids of the sittings that are held. They're kept apart from sittings, which candidates see.
pub type Holds = store.Table<Text, ()>

pub type ReleaseStatus = pending | held
pub ReleaseStatus is Json
