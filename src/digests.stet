// Names some bytes by their hash. Approval codes and saved journals depend on which hash it is.
import codec
import sha256

pub fn of(bytes: [u8]) -> Text { codec.hex(sha256.sha256(bytes)) }
