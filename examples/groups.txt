Lakes | Mr Okafor | Ada Byron | Ben Okri | Cy Twombly
Lakes | Ms Hale | Zoë O'Neil
