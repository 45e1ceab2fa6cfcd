.outcome { overflow-wrap: anywhere }
small { display: block; margin-top: .35rem }
