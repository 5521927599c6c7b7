pub data Strip { stride: u16, bytes: List<u8> }
