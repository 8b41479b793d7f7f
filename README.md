# Corrections Follow the Saved Reply

An HTTP help desk that tracks saved passages through agents' edits, and sends a later correction only to the people who received the faulty line. SPEC.md describes it.
