.outcome { overflow-wrap: anywhere }
small, output { display: block; margin-top: .35rem }
