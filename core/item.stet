import json { Json }

// One element of a sequence, such as a word or a note. Head rules look at its kind, and its text is
// only carried along. An item is known everywhere by its position, which counts from 0.
pub data Item is Json { kind: Text, text: Text }
