// What's saved about the release of results.
import json { Json }
import server/store

// When a result was released.
pub data Stamp { at: Moment }

// By the exam's id and the sitting's.
pub type Releases = store.Table<(Text, Text), Stamp>

// The ids of the sittings that are held. They're kept apart from sittings, which candidates see.
pub type Holds = store.Table<Text, ()>

pub type ReleaseStatus = pending | held | released
pub ReleaseStatus is Json
