# greenwave

Times a row of traffic signals along an avenue. SPEC.md says what it's to do.
