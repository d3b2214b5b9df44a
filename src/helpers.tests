import ./address { Address }

pub fn at(text: Str) -> Address { Address.parse(text) else panic("that isn't an address") }
