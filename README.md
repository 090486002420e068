# speech

A Stet package that builds SSML, the XML used for speech, from typed pieces.
