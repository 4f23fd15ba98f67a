.similar p, .similar .link { overflow-wrap: anywhere; white-space: normal; height: auto; text-align: start }
