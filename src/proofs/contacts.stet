part of contacts
