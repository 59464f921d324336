.meanwhile { overflow-wrap: anywhere }
