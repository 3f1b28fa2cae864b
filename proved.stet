// Where the package's proofs start. It has to stay at the top, since Stet only proves a module for
// all callers, and for lines of Text, if that's in this file's folder or below.

// A panic would stop the caller's editor, so every index and sum has to be proved. This covers all
// the modules that are imported. In livediff.stet it would also bind each importer's release, which
// checks generic code again without the claims that these proofs need.
must only panic explicitly

import ./proofs/follower
import ./proofs/laws
