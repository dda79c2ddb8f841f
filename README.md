# Untangling the Help Channel

An HTTP chat service that separates one busy help channel into conversations.
