tyнк¬йґЉл>[D…O„Р(щ€ґЪЭd3	 V)ї#Ѓ