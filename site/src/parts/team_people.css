.person, .refused { overflow-wrap: anywhere }
