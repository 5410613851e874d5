ƒΕ»cύrΆ»cν‚‚”‘EδκΉ‹5ÿΙμόκe‚”‘Eδz4yσΖz4yσΖ‚”‘EδIελTφλ_Rωx^"	z4yσΖΜά8&–ΠV